matinale lasts 1:06.500
   START       END    OFFSET  SOURCE
0:00.000  0:06.000  0:00.000  habillage/jingle.wav
0:04.500  0:06.000              × equal-power fade from 1 to 0
0:04.500  1:06.500  0:04.000  voix/édito.wav
0:04.500  0:06.000              × equal-power fade from 0 to 1
0:04.500  0:34.500  0:00.000  musique/tapis.flac
0:04.500  0:06.000              × equal-power fade from 0 to 1
0:04.500  0:34.500              × volume 25%
0:34.500  1:04.500  0:00.000  musique/tapis.flac
1:02.500  1:04.500              × linear fade from 1 to 2/3
0:34.500  1:04.500              × volume 25%
1:04.500  1:06.500  0:00.000  musique/tapis.flac
1:04.500  1:06.500              × linear fade from 2/3 to 1/3
1:04.500  1:06.500              × volume 25%
