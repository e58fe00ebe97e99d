expect parse_choice("ftn,gn,tx,ft,ge,mb")
  == [:second_translation, :second_meanings, :words, :translation, :meanings, :parts]

expect parse_choice(each("", ",", "gn,", ",gn", "gn,gn", "tx,ge,tx", "nt", "GN", "gn, ft", "words"))
  is none
