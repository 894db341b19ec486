// Velani, the speech of an invented river people. It builds long words out of short pieces, and
// these hundred roots make over eleven million forms.

// The vowels come first, and then the consonants from the lips to the throat.
letters a á e i o u
  p b m f v  t d n th s l r  ch sh y  k g ŋ h '

<vowel> = a | á | e | i | o | u
<lip> = p | b | m
<hiss> = s | sh | ch
<consonant> = <lip> | <hiss> | f | v | t | d | n | th | l | r | y | k | g | ŋ | h | '

// Nouns

<noun-root> =
    vel   | isha  | tamu  | oren  | kath  | lumi    // river, water, boat, shore, stone, light
  | máru  | sen   | pelo  | dras  | yuna  | hok     // mother, child, fish, net, moon, oar
  | chen  | ŋali  | bor   | fesh  | ulma  | rik     // reed, song, hill, wind, rain, bird
  | thal  | gemi  | nov   | ashu  | kir   | elet    // house, bread, night, fire, knife, star
  | sova  | mun   | tep   | hali  | dur   | ika     // mist, mud, foot, hand, tree, leaf
  | pash  | lore  | ven   | shiru | gat   | omi     // salt, tale, friend, eel, bridge, egg
  | nu'a  | fal   | bres  | yori  | toŋ   | áva     // dream, rope, frost, otter, drum, dawn
  | kelu  | mik   | ras   | thune | hap   | uri     // bowl, seed, path, storm, roof, eye
  | dova  | sil   | chom  | neke  | varn  | ipi     // island, thread, pot, frog, flood, moth
  | goth  | lá    | ruma  | tesh  | pon   | eyo     // cave, sky, market, ash, well, guest

<verb-root> =
    an    | kes   | mor   | tul   | shav  | ith     // go, see, eat, carry, swim, speak
  | pen   | dol   | yak   | hum   | rem   | fis     // weave, sleep, throw, sing, row, cut
  | gal   | nep   | och   | vur   | ŋet   | las     // give, drink, dig, burn, bind, wash
  | bek   | thim  | sor   | el    | chal  | kum     // break, count, seek, rise, call, hide
  | tav   | mish  | ur    | lop   | den   | hes     // build, mend, flow, jump, know, breathe
  | por   | sák   | nir   | gev   | ral   | im      // trade, hunt, wait, pull, laugh, stay
  | fot   | yel   | kán   | shur                    // float, shine, teach, pour

<derivation> = +ar | +um | +eth | +ika            // doer, tool, place, act
<simple-noun> = <noun-root> | <verb-root> <derivation>
<modifier> = <noun-root> +

<number> = +li | +ná                              // two, many
<owner> = +m | +t | +s | +mi | +ti | +shi         // my, your, its, our, your, their
<case> = +n | +a | +ek | +os | +ul                // object, of, to, in, from
  | +ha | +pe | +ith | +vo                        // with, for, like, without

<noun> = <modifier>? <simple-noun> <number>? <owner>? <case>?

// Verbs, which may take in their object

<not> = ma+
<direction> = en+ | ut+ | so+ | re+               // in, out, downstream, upstream
<voice> = +is | +un | +ep                         // causative, passive, reflexive
<tense> = +a | +e | +o | +ura | +ishe             // present, past, future, habit, hearsay
<person> = +m | +t | 0 | +mi | +ti | +n

<verb> = <not>? <direction>? <modifier>? <verb-root> <voice>? <tense> <person>

<inflected> = <noun> | <verb>
<question> = +ko

words <inflected> <question>?

// Spelling changes, in the order that they're made

change n -> m / _ + <lip>                         // en+por+a: empora
change n -> ŋ / _ + k                             // sen+ko: seŋko
change p -> b / <vowel> _ + <vowel>               // tep+a: teba
change t -> d / <vowel> _ + <vowel>               // gat+ul: gadul
change k -> g / <vowel> _ + <vowel>               // rik+os: rigos
change <hiss> + -> 0 / _ <hiss>                   // dras+shi: drashi
change a+a -> á                                   // isha+a: ishá
change i -> y / <consonant> _ + <vowel>           // lumi+os: lumyos
change + -> ' / <vowel> _ <vowel>                 // tamu+ek: tamu'ek
change + -> 0
change 0 -> e / <consonant> <consonant> _ <consonant>    // varn+li: varneli
change 0 -> i / <consonant> _ <consonant> #       // vel+m: velim
