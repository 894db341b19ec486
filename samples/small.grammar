letters t k g sh s a i          // in the language's own order

<vowel> = a | i
<stem> = tak | tag | shi
<case> = +a | +s

words <stem> <case>?

change k -> g / <vowel> _ + <vowel>
