The dog and the cassowary
=========================

(1)
Ŋɨmbaŋ     muruk      nɨŋgɨlip,
ŋɨmb -aŋ   muruk      nɨŋg -ɨl -ip
dog  -ERG  cassowary  see  -SS -3SG

ñakŋa      amnak.
ñak   -ŋa  am -nak
river -to  go -PST
‘The dog saw a cassowary and went to the
river.’

(2)
Muruk      pɨŋdaŋak      mɨñ.
muruk      pɨŋ -da -ŋak  mɨñ
cassowary  run     -PST  away
           ^^^^^^^^^^^^
‘The cassowary ran away.’
