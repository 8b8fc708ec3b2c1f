  ..--....--.........----.----.........--....--..
  ..--....--...o^o...--pp^pp--...o^o...--....--..
  ..--....--.........---...---.........--....--..
  ./--LLLL--..o\./o..-pp/.\pp-..o\./o..--RRRR--\.
 ...--....--.........--.....--.........--....--...
 ...--....--.o\.../o.pp/...\pp.o\.../o.--....--...
 ...--....--.........-.......-.........--....--...
 ./.--....--/o.....o\%..o.o..%/o.....o\--....--.\.
....--....--.........--.....--.........--....--....
....--LLLL--./o...o\.-%.o.o.%-./o...o\.--RRRR--....
....--....--.........---...---.........--....--....
....--....--../o.o\..--%WWW%--../o.o\..--....--....
....--....--.........----.----.........--....--....
....--....--...o^o...--pp^pp--...o^o...--....--....
....--....--.........---...---.........--....--....
....--LLLL--..o\./o..-pp/.\pp-..o\./o..--RRRR--....
....--....--.........--.....--.........--....--....
....--....--.o\.../o.pp/...\pp.o\.../o.--....--....
....--....--.........-.......-.........--....--....
....--....--/o.....o\%..o.o..%/o.....o\--....--....
....--....--.........--.....--.........--....--....
....--LLLL--./o...o\.-%.o.o.%-./o...o\.--RRRR--....
....--....--.........---...---.........--....--....
....--....--../o.o\..--%WWW%--../o.o\..--....--....
...................................................
#.#.#.#.#.#.#.#.#.#.#.#.#.#.#.#.#.#.#.#.#.#.#.#.#.#
###################################################
########.#.#########.#.#####.#.#########.#.########
########...#########...#####...#########...########
########....########....###....########....########
########..##########..#######..##########..########
########..##########..#######..##########..########
########..##########..#######..##########..########
##..####..####..####..#######..####..####..####..##
###.+*+...#####.+*+...#######...+*+.#####...+*+.###
###.*+*...#####.*+*...#######...*+*.#####...*+*.###
###.......#####.......#######.......#####.......###
###.#.#.#.#####.#.#.#.#######.#.#.#.#####.#.#.#.###
###.#.#.#.#####.#.#.#.#######.#.#.#.#####.#.#.#.###
###################################################
####*#####*#####*#####*#####*#####*#####*#####*####
###*+*###*+*###*+*###*+*###*+*###*+*###*+*###*+*###
*#*+++*#*+++*#*+++*#*+++*#*+++*#*+++*#*+++*#*+++*#*
+*+++++*+++++*+++++*+++++*+++++*+++++*+++++*+++++*+
+++++++++++++++++++++++++++++++++++++++++++++++++++
.kk.............................................kk.
 t-t-t-t-t-t-t-t-t-t-t-t-t-t-t-t-t-t-t-t-t-t-t-t-t
 t-t-t-t-t-t-t-t-t-t-t-t-t-t-t-t-t-t-t-t-t-t-t-t-t
 t-t-t-t-t-t-t-t-t-t-t-t-t-t-t-t-t-t-t-t-t-t-t-t-t
 t-t-t-t-t-t-t-t-t-t-t-t-t-t-t-t-t-t-t-t-t-t-t-t-t
