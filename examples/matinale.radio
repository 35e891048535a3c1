recording jingle = "habillage/jingle.wav" 6s
recording voix = "voix/édito.wav" 1:12.500
recording tapis = "musique/tapis.flac" 30s

# This has no length of its own, so it fits whatever it's put beneath.
segment lit = tapis looped volume 25% fade out 6s

segment édito = overlay { voix from 4s to 1:08, lit }

show matinale = sequence {
  jingle
  crossfade 1.5s equal-power
  édito to length(édito) - 2s  # This cuts through the music's fade.
}
