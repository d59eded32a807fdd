# Reviews

## 9 January 2027, at 0c687a7

I drove the packed page in Chromium. I tried the ticket's log, 18 wordings of a thanks, quotations
that a reply runs on from, similar names, IRC and WhatsApp logs, the same log twice, and the page's
own saved advice as a log. I made, undid and removed choices, corrected a thanks, reloaded, replaced
the log and came back to it, and added a file of corrections twice and cut short. I also tried full
storage (it warns), a phone 360 px wide, and logs of 150,000 messages. No correction or mark was lost
without a warning, and no proved claim failed. I didn't try two tabs, or a real club's log.

### Bugs, worst first

**1. A question that runs on from a quotation can be missed, and even taken for a thanks.**

    [2019-03-04 20:00] <Pepe> la pc da 3 pitidos, que puede ser?
    [2019-03-04 20:01] <Yas> Pepe: ño
    [2019-03-04 20:03] <Chino> Pepe: probaste la fuente? limpia la ram con una goma
    [2019-03-04 20:30] <Pepe> > limpia la ram con una goma gracias, y si vuelve a pitar?

- Right: line 4 is an unanswered question, line 1 waited 1 min, and Advice is empty. README.md says
  that run-on words are the author's own, that a `?` of one's own makes a question, and that a
  question is never a thanks.
- Seen: line 4 is linked as a quotation but isn't a question. "0 of 2" are unanswered, line 3 is
  "thanked by the asker", and it's in Advice. Without "probaste la fuente?" the page is right.
- It's wrong in the same way, without "probaste la fuente?", if line 4 has a second line, "saludos".
- It needs no thanks. After Ana's "alguien tiene un cable? es para la impresora vieja", Bo's
  "> es para la impresora vieja que modelo es?" is missing from the unanswered questions.

**2. A change of day that's written in Spanish is ignored, so waits lose whole days.**

    --- Log opened lun mar 04 20:00:00 2019
    20:00 <Pepe> la pc da 3 pitidos, que puede ser?
    --- Day changed mar mar 05 2019
    20:03 <Chino> Pepe: limpia la ram con una goma

- Right: the wait is 24 h 3 min, as it is with "Mon Mar" and "Tue Mar". The log says that the day
  changed, and README.md takes IRC logs "in Spanish or English".
- Seen: both messages are on "Day 1", and the wait is 3 min. It's still 3 min with a second "Day
  changed" line. The page only says that it left out lines "such as notices".

**3. A quotation of 40 words or more loses to a guess, if the reply runs on from it.** Here WORDS
stands for any 40 words, such as "w1 w2 … w40". A paragraph of instructions does the same.

    [2019-03-04 20:00] <Chino> WORDS
    [2019-03-07 20:00] <Lisa> hola, alguien tiene un cable?
    [2019-03-07 20:01] <Pepe> > WORDS gracias

- Right: line 3 quotes line 1, and Lisa is unanswered, as happens with 39 words. SPEC.md says that
  an explicit quotation outranks any guess, and README.md gives no such limit.
- Seen: line 3 replies to Lisa, by a guess from timing, and her question counts as answered in 1 min.
  Where line 1 answered a question of Pepe's, his thanks was lost from Advice too.

**4. A quotation that names its speaker is linked to somebody else with a similar name.**

    [2019-03-04 20:00] <Yoan_88> tengo una fuente de 500w
    [2019-03-04 20:02] <Yoan_95> yo tambien tengo una fuente de 500w
    [2019-03-04 20:03] <Chino> <Yoan_88> tengo una fuente de 500w <- cuanto pides?

- Right: line 3 replies to line 1, whose exact name and words it has. README.md makes these two
  different people, and the page does go by the name when the second speaker is Raul.
- Seen: it replies to Yoan_95, as a quotation and not as a guess. In a WhatsApp export,
  "> Carlos Pérez: tengo una fuente de 500w" goes to Carlos Díaz in the same way.

**5. Years of numbered guests take minutes to open.** The log has 150,000 messages over five years.
Guest10000, Guest10001 and so on each visit once and say three lines, and Chino answers each twice,
as in "Guest10000: prueba …". Four regulars say the rest.

- Right: a few seconds, as README.md says of that size. With 10,000 visitors whose names differ in
  their letters, the same log opens in 4 s.
- Seen: 11 s with 3,000 guests, 46 s with 6,000, and 176 s with 10,000.

**6. A WhatsApp name that begins with "<3" can swallow part of a message.**

    4/3/19, 8:02 p. m. - <3 Yas: si da 5 > 3 es el video

- Right: "<3 Yas" says "si da 5 > 3 es el video".
- Seen: a person called "3 Yas: si da 5" says "3 es el video".

### For the owner to decide

I saw each of these. They follow README.md's rules or fall in a gap that it names, but could hurt.

- **Politeness displaces real advice.** In the ticket's log, if Lisa says "Mayito: gracias" and then
  "Roly: gracias igual", Advice has "yo no" and drops Mayito's answer. "Yas: una asus, gracias de
  antemano" makes advice of Yas's "que placa tienes?".
- **Daily files with the date only in their names lose days.** With a question at [20:00:00] in
  2019-03-04.log and its answer at [20:03:00] in 2019-03-05.log, the wait is 3 min.
- **Saved advice doesn't merge with its log,** though both are likely to be on one stick. Opened
  together, each entry's answer but the last is there twice, once with the next entry's
  "== 4 Mar 2019 ==" among its author's words.
- **A mention doesn't tell numbered names apart.** "Guest101: limpia la ram" is guessed to reply to
  Guest202, who spoke later. Guest101 is then unanswered, and their thanks counts for nothing.
- **Thanks that run on from a short or a partial quotation are missed,** as in "> la ram gracias",
  or "> limpia la ram gracias Chino" when Chino said "limpia la ram con una goma".
- **A version number can change the date.** In a log with no dates, a message's second line "2.6.18"
  is left out, and what follows is dated 2 June 2018.
- **Two copies in one paste count twice,** in the questions and in Advice.
