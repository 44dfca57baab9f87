‚F2eÞö©_›-Ê9Ø€Á88Bi?