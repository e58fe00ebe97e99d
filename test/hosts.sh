#!/bin/sh
# Builds the library, and tests it from C++. It runs in the package's folder.
set -e

out=dist/test
stet build --lib c interlinear.stet -o $out
cc -O2 -c $out/interlinear_rt.c -o $out/rt.o
cc -O2 -c $out/interlinear_try.c -o $out/try.o

compile() {
  c++ -std=c++17 -O1 -Wall -Wextra -Werror -I$out "hosts/cpp/$1.cpp" \
    $out/rt.o $out/try.o $out/libinterlinear.a -pthread -o "$out/$1"
}

compile tests
$out/tests

compile notebook

# Runs the notebook with the arguments after the first, and expects the first as its exit code.
notebook() {
  expected=$1
  shift
  code=0
  $out/notebook "$@" >$out/printed 2>$out/reported || code=$?
  [ $code = "$expected" ] || { echo "notebook $*: exited with $code"; cat $out/reported; exit 1; }
}

notebook 1 --width 40 --proof examples/cassowary.txt
diff examples/cassowary.booklet.txt $out/printed
echo 'examples/cassowary.txt:15: word 2, "pɨŋdaŋak", has 3 parts but 2 meanings' | diff - $out/reported

head -n 12 examples/cassowary.txt >$out/complete.txt
notebook 0 $out/complete.txt
notebook 1 --width 5 $out/complete.txt
grep -q 'of the booklet is wider than the page' $out/reported

printf '%s\n' '\ref 1' '\tx em i kam' '\xt ol i go' '\mb ol i go' '\ge 3P P go' >$out/mistyped.txt
notebook 1 $out/mistyped.txt
echo "$out/mistyped.txt:3: the label \"xt\" is unknown, and is on 1 line" | diff - $out/reported

printf '%s\n' '\_sh v3.0  400  Text' '\ref 1' '\tx go' '\sp first speaker' '\nt Check the tape.' \
  '\ref 2' '\tx kam' '\sp second speaker' '\dt 07/Jan/2027' >$out/speakers.txt
notebook 1 $out/speakers.txt
echo "$out/speakers.txt:4: the label \"sp\" is unknown, and is on 2 lines" | diff - $out/reported
mv $out/printed $out/unlisted
notebook 0 --other sp $out/speakers.txt
diff $out/unlisted $out/printed

printf '%s\n' '\so tape 4' >>$out/speakers.txt
notebook 1 --other sp $out/speakers.txt
notebook 0 --other sp $out/speakers.txt --other so
notebook 2 $out/speakers.txt --other

printf '%s\n' '\tx Kapa amnak.' '\nt Ask about this.' '' 'Muruk ranim.' 'Em i go.' >$out/forgotten.txt
notebook 1 $out/forgotten.txt
echo 'Kapa  amnak.' | diff - $out/printed
echo "$out/forgotten.txt:4: this line has no label" | diff - $out/reported

printf '%s\n' '\id One' '\tx aa' '\ft A.' '\dt 07/Jan/2027\id Two' '\tx bb' '\ft B.' >$out/joined.txt
notebook 1 $out/joined.txt
echo "$out/joined.txt:4: the label \"id\" is in the middle of this line" | diff - $out/reported

printf '\\tx go\n\\ftn \302\240\n' >$out/invisible.txt
notebook 1 $out/invisible.txt
echo "$out/invisible.txt:2: this line has an invisible item, which begins with U+00A0" | diff - $out/reported

printf '%s\n' '\tx Mipela   go.' '\mb mi -pela go' '\ge 1  ***   go' >$out/placeholder.txt
notebook 1 --proof $out/placeholder.txt
printf '%s\n' 'Mipela    go.' 'mi -pela  go' '1  ***    go' '^^^^^^^^' | diff - $out/printed

printf '%s\n' '\ref 1' '\tx Kapa      amnak.' '\mb kapa      am       -nak' '\ge cassowary walk     -PST' \
  '\gn muruk     wokabaut -pinis' '\ft The cassowary walked.' '\ftn Muruk i wokabaut pinis.' \
  '\ref 2' '\tx Amip.' '\ft He walks.' >$out/village.txt
notebook 0 $out/village.txt
notebook 0 --show ft $out/village.txt
notebook 1 --show gn,ftn --width 22 $out/village.txt
printf '%s\n' '(1)' 'Kapa   amnak.' 'muruk  wokabaut -pinis' '‘Muruk i wokabaut' 'pinis.’' '' '(2)' 'Amip.' |
  diff - $out/printed
echo "$out/village.txt:8: this sentence lacks second meanings and a second translation" | diff - $out/reported
for refused in gn,gn nt ''; do
  notebook 2 --show "$refused" $out/village.txt
  [ ! -s $out/printed ]
done
notebook 2 $out/village.txt --show

# Mismatches are listed first, then what's lacking, and then lines that are too wide.
printf '%s\n' '\tx cassowary' '\mb cassowary' '\ge ?' '\xt go' >$out/order.txt
notebook 1 --show ft --width 5 $out/order.txt
echo cassowary | diff - $out/printed
diff - $out/reported <<END
$out/order.txt:1: word 1, "cassowary", has a placeholder for a meaning
$out/order.txt:4: the label "xt" is unknown, and is on 1 line
$out/order.txt:1: this sentence lacks a translation
line 1 of the booklet is wider than the page
END

printf '%s\n' '\ref 1' '\tx Kapa amnak.' '\ft The cassowary walked.' >$out/walk.txt
notebook 0 --height 8 $out/walk.txt
printf '%s\n' '(1)' 'Kapa  amnak.' '‘The cassowary walked.’' '' '' '' '' '[1]' | diff - $out/printed
for refused in 7 1001 0 x -8 8x '' 99999999999999999999; do
  notebook 2 --height "$refused" $out/walk.txt
  [ ! -s $out/printed ]
done
notebook 2 $out/walk.txt --height
: >$out/empty.txt
notebook 0 --height 8 $out/empty.txt
[ ! -s $out/printed ]

printf '%s\n' '\id One' '\tx aa' '\id Two' '\tx cassowary' >$out/titles.txt
notebook 1 --height 8 --width 5 $out/titles.txt
printf '%s\n' One === '' aa '' '' '' '[1]' Two === '' cassowary '' '' '' '[2]' | diff - $out/printed
echo 'line 12 of the booklet is wider than the page' | diff - $out/reported
notebook 0 --height 20 $out/titles.txt

printf '\\tx caf\351\n' >$out/latin-1.txt
notebook 2 $out/latin-1.txt
echo "$out/latin-1.txt: line 1 isn't UTF-8" | diff - $out/reported
notebook 2 $out/missing.txt
notebook 2 examples
notebook 2 --width 0 examples/cassowary.txt
notebook 2

# A large collection, and then one very long line, of which every word has to be printed.
awk '{ story = story $0 "\n" } END { for (n = 0; n < 20000; n++) printf "%s", story }' \
  examples/cassowary.txt >$out/large.txt
notebook 1 $out/large.txt
[ "$(grep -c '^dog  -ERG  cassowary  see  -SS -3SG  river -to  go -PST$' $out/printed)" = 20000 ]
[ "$(wc -l <$out/reported)" -eq 20000 ]

# On pages it has the same lines and reports, and each page ends with its number.
notebook 1 --proof --show mb,ge,ftn $out/large.txt
grep . $out/printed >$out/unpaged
mv $out/reported $out/unpaged-reports
for height in 8 1000; do
  notebook 1 --proof --show mb,ge,ftn --height $height $out/large.txt
  awk -v height=$height 'NR % height ? $0 != "" : $0 != "[" NR / height "]"' $out/printed | cmp - $out/unpaged
  cmp $out/reported $out/unpaged-reports
done

repeated() { printf '%s ' "$1"; yes "$2" | head -n 200000 | tr -d '\n'; echo; }
{ repeated '\tx' 'Ŋa '; repeated '\mb' 'ŋa '; repeated '\ge' 'A   '; } >$out/large.txt
notebook 0 $out/large.txt
[ "$(grep -o 'Ŋa' $out/printed | wc -l)" -eq 200000 ]

repeated '\gn' 'em ' >>$out/large.txt
notebook 0 --show gn $out/large.txt
[ "$(grep -o 'em' $out/printed | wc -l)" -eq 200000 ]
rm $out/large.txt
