letters t k g sh s a i          // in the language's own order

<vowel> = a | i
<stem> = tak #house | tag #roof | shi #sea
<case> = +a #OBJ | +s #PL

words <stem> <case>?

change k -> g / <vowel> _ + <vowel>
