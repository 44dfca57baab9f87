ВF2e▐r╬шHХВЮ╙LывшМ\xг