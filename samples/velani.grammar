// Velani, the speech of an invented river people. It builds long words out of short pieces, and
// these hundred roots make over eleven million forms.

// The vowels come first, and then the consonants from the lips to the throat.
letters a á e i o u
  p b m f v  t d n th s l r  ch sh y  k g ŋ h '

<vowel> = a | á | e | i | o | u
<lip> = p | b | m
<hiss> = s | sh | ch
<consonant> = <lip> | <hiss> | f | v | t | d | n | th | l | r | y | k | g | ŋ | h | '

// Nouns

<noun-root> =
    vel #river   | isha #water  | tamu #boat   | oren #shore  | kath #stone  | lumi #light
  | máru #mother | sen #child   | pelo #fish   | dras #net    | yuna #moon   | hok #oar
  | chen #reed   | ŋali #song   | bor #hill    | fesh #wind   | ulma #rain   | rik #bird
  | thal #house  | gemi #bread  | nov #night   | ashu #fire   | kir #knife   | elet #star
  | sova #mist   | mun #mud     | tep #foot    | hali #hand   | dur #tree    | ika #leaf
  | pash #salt   | lore #tale   | ven #friend  | shiru #eel   | gat #bridge  | omi #egg
  | nu'a #dream  | fal #rope    | bres #frost  | yori #otter  | toŋ #drum    | áva #dawn
  | kelu #bowl   | mik #seed    | ras #path    | thune #storm | hap #roof    | uri #eye
  | dova #island | sil #thread  | chom #pot    | neke #frog   | varn #flood  | ipi #moth
  | goth #cave   | lá #sky      | ruma #market | tesh #ash    | pon #well    | eyo #guest

<verb-root> =
    an #go       | kes #see     | mor #eat     | tul #carry   | shav #swim   | ith #speak
  | pen #weave   | dol #sleep   | yak #throw   | hum #sing    | rem #row     | fis #cut
  | gal #give    | nep #drink   | och #dig     | vur #burn    | ŋet #bind    | las #wash
  | bek #break   | thim #count  | sor #seek    | el #rise     | chal #call   | kum #hide
  | tav #build   | mish #mend   | ur #flow     | lop #jump    | den #know    | hes #breathe
  | por #trade   | sák #hunt    | nir #wait    | gev #pull    | ral #laugh   | im #stay
  | fot #float   | yel #shine   | kán #teach   | shur #pour

<derivation> = +ar #DOER | +um #TOOL | +eth #PLACE | +ika #ACT
<simple-noun> = <noun-root> | <verb-root> <derivation>
<modifier> = <noun-root> + #COMPOUND

<number> = +li #DU | +ná #PL                      // two, many
<owner> = +m #my | +t #your | +s #its | +mi #our | +ti #your.PL | +shi #their
<case> = +n #OBJ | +a #GEN | +ek #DAT             // object, of, to
  | +os #LOC | +ul #ABL | +ha #COM                // in, from, with
  | +pe #BEN | +ith #SIM | +vo #ABE               // for, like, without

<noun> = <modifier>? <simple-noun> <number>? <owner>? <case>?

// Verbs, which may take in their object

<not> = ma+ #NEG
<direction> = en+ #in | ut+ #out | so+ #downstream | re+ #upstream
<voice> = +is #CAUS | +un #PASS | +ep #REFL       // causative, passive, reflexive
<tense> = +a #PRS | +e #PST | +o #FUT             // present, past, future
  | +ura #HAB | +ishe #HSY                        // habit, hearsay
<person> = +m #1SG | +t #2SG | 0 #3SG | +mi #1PL | +ti #2PL | +n #3PL

<verb> = <not>? <direction>? <modifier>? <verb-root> <voice>? <tense> <person>

<inflected> = <noun> | <verb>
<question> = +ko #Q

words <inflected> <question>?

// Spelling changes, in the order that they're made

change n -> m / _ + <lip>                         // en+por+a: empora
change n -> ŋ / _ + k                             // sen+ko: seŋko
change p -> b / <vowel> _ + <vowel>               // tep+a: teba
change t -> d / <vowel> _ + <vowel>               // gat+ul: gadul
change k -> g / <vowel> _ + <vowel>               // rik+os: rigos
change <hiss> + -> 0 / _ <hiss>                   // dras+shi: drashi
change a+a -> á                                   // isha+a: ishá
change i -> y / <consonant> _ + <vowel>           // lumi+os: lumyos
change + -> ' / <vowel> _ <vowel>                 // tamu+ek: tamu'ek
change + -> 0
change 0 -> e / <consonant> <consonant> _ <consonant>    // varn+li: varneli
change 0 -> i / <consonant> _ <consonant> #       // vel+m: velim
