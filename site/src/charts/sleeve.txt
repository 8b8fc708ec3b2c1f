...-.-.-.--............--.-.-.-...
..-.-.-.---RRRRRRRRRRRR---.-.-.-..
...-.-.-.--............--.-.-.-...
.kk.-.-.---............---.-.-.kk.
 ..-.-.-.--............--.-.-.-..
 ...-.-.---..LLLLLLLL..---.-.-...
 ..-.-.-.--............--.-.-.-..
 ...-.-.---............---.-.-...
 ..-.-.-.--............--.-.-.-..
 .kk-.-.---RRRRRRRRRRRR---.-.-kk.
  ...-.-.--............--.-.-...
  ..-.-.---............---.-.-..
  ...-.-.--............--.-.-...
  ..-.-.---..LLLLLLLL..---.-.-..
  ...-.-.--............--.-.-...
  .kk.-.---............---.-.kk.
   ..-.-.--............--.-.-..
   ...-.---RRRRRRRRRRRR---.-...
   ..-.-.--............--.-.-..
   ...-.---............---.-...
   ..-.-.--............--.-.-..
   .kk-.---..LLLLLLLL..---.-kk.
    ...-.--............--.-...
    ..-.---............---.-..
    ...-.--............--.-...
    ..-.---RRRRRRRRRRRR---.-..
    ...-.--............--.-...
    .kk.---............---.kk.
     ........................
     ########################
     #####*#####**#####*#####
     *###*+*###*++*###*+*###*
     +*#*+++*#*++++*#*+++*#*+
     ++*+++++*++++++*+++++*++
     ++++++++++++++++++++++++
     -t-t-t-t-t-t-t-t-t-t-t-t
     -t-t-t-t-t-t-t-t-t-t-t-t
     -t-t-t-t-t-t-t-t-t-t-t-t
     -t-t-t-t-t-t-t-t-t-t-t-t
     -t-t-t-t-t-t-t-t-t-t-t-t
