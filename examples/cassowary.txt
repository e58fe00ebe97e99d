\id The dog and the cassowary
\nt The language is made up. Sentence 1 is aligned by bytes, and sentence 2 by characters.

\ref 1
\tx Ŋɨmbaŋ   muruk     nɨŋgɨlip,
\mb ŋɨmb -aŋ muruk     nɨŋg -ɨl -ip
\ge dog    -ERG cassowary see    -SS  -3SG

\tx ñakŋa    amnak.
\mb ñak  -ŋa am -nak
\ge river -to  go -PST
\ft The dog saw a cassowary and went to the river.

\ref 2
\tx Muruk     pɨŋdaŋak     mɨñ.
\mb muruk     pɨŋ -da -ŋak mɨñ
\ge cassowary run     -PST away
\ft The cassowary ran away.
\nt Ask what -da means.
