# Words, in the order of a Welsh dictionary.
afal
agor
angel
aha
ail
alaw
allan
amser
tan
tân
tanc
ton
tôn
tonnau
