# Reviews

Bugs 2, 4, 6, 7, 8 and 12 have since been mended, and so has the gap about numbered names in a mention.

## 9 January 2027, at 0c687a7

I drove the packed page in Chromium. I tried the ticket's log, 18 wordings of a thanks, quotations
that a reply runs on from, similar names, IRC and WhatsApp logs, the same log twice, and the page's
own saved advice as a log. I made, undid and removed choices, corrected a thanks, reloaded, replaced
the log and came back to it, and added a file of corrections twice and cut short. I also tried full
storage (it warns), a phone 360 px wide, and logs of 150,000 messages. No correction or mark was lost
without a warning, and no proved claim failed. I didn't try two tabs, or a real club's log.

### Bugs, worst first

**1. A question that runs on from a quotation can be missed, and even taken for a thanks.**

    [2019-03-04 20:00] <Pepe> la pc da 3 pitidos, que puede ser?
    [2019-03-04 20:01] <Yas> Pepe: ño
    [2019-03-04 20:03] <Chino> Pepe: probaste la fuente? limpia la ram con una goma
    [2019-03-04 20:30] <Pepe> > limpia la ram con una goma gracias, y si vuelve a pitar?

- Right: line 4 is an unanswered question, line 1 waited 1 min, and Advice is empty. README.md says
  that run-on words are the author's own, that a `?` of one's own makes a question, and that a
  question is never a thanks.
- Seen: line 4 is linked as a quotation but isn't a question. "0 of 2" are unanswered, line 3 is
  "thanked by the asker", and it's in Advice. Without "probaste la fuente?" the page is right.
- It's wrong in the same way, without "probaste la fuente?", if line 4 has a second line, "saludos".
- It needs no thanks. After Ana's "alguien tiene un cable? es para la impresora vieja", Bo's
  "> es para la impresora vieja que modelo es?" is missing from the unanswered questions.

**2. A change of day that's written in Spanish is ignored, so waits lose whole days.**

    --- Log opened lun mar 04 20:00:00 2019
    20:00 <Pepe> la pc da 3 pitidos, que puede ser?
    --- Day changed mar mar 05 2019
    20:03 <Chino> Pepe: limpia la ram con una goma

- Right: the wait is 24 h 3 min, as it is with "Mon Mar" and "Tue Mar". The log says that the day
  changed, and README.md takes IRC logs "in Spanish or English".
- Seen: both messages are on "Day 1", and the wait is 3 min. It's still 3 min with a second "Day
  changed" line. The page only says that it left out lines "such as notices".

**3. A quotation of 40 words or more loses to a guess, if the reply runs on from it.** Here WORDS
stands for any 40 words, such as "w1 w2 … w40". A paragraph of instructions does the same.

    [2019-03-04 20:00] <Chino> WORDS
    [2019-03-07 20:00] <Lisa> hola, alguien tiene un cable?
    [2019-03-07 20:01] <Pepe> > WORDS gracias

- Right: line 3 quotes line 1, and Lisa is unanswered, as happens with 39 words. SPEC.md says that
  an explicit quotation outranks any guess, and README.md gives no such limit.
- Seen: line 3 replies to Lisa, by a guess from timing, and her question counts as answered in 1 min.
  Where line 1 answered a question of Pepe's, his thanks was lost from Advice too.

**4. A quotation that names its speaker is linked to somebody else with a similar name.**

    [2019-03-04 20:00] <Yoan_88> tengo una fuente de 500w
    [2019-03-04 20:02] <Yoan_95> yo tambien tengo una fuente de 500w
    [2019-03-04 20:03] <Chino> <Yoan_88> tengo una fuente de 500w <- cuanto pides?

- Right: line 3 replies to line 1, whose exact name and words it has. README.md makes these two
  different people, and the page does go by the name when the second speaker is Raul.
- Seen: it replies to Yoan_95, as a quotation and not as a guess. In a WhatsApp export,
  "> Carlos Pérez: tengo una fuente de 500w" goes to Carlos Díaz in the same way.

**5. Years of numbered guests take minutes to open.** The log has 150,000 messages over five years.
Guest10000, Guest10001 and so on each visit once and say three lines, and Chino answers each twice,
as in "Guest10000: prueba …". Four regulars say the rest.

- Right: a few seconds, as README.md says of that size. With 10,000 visitors whose names differ in
  their letters, the same log opens in 4 s.
- Seen: 11 s with 3,000 guests, 46 s with 6,000, and 176 s with 10,000.

**6. A WhatsApp name that begins with "<3" can swallow part of a message.**

    4/3/19, 8:02 p. m. - <3 Yas: si da 5 > 3 es el video

- Right: "<3 Yas" says "si da 5 > 3 es el video".
- Seen: a person called "3 Yas: si da 5" says "3 es el video".

### For the owner to decide

I saw each of these. They follow README.md's rules or fall in a gap that it names, but could hurt.

- **Politeness displaces real advice.** In the ticket's log, if Lisa says "Mayito: gracias" and then
  "Roly: gracias igual", Advice has "yo no" and drops Mayito's answer. "Yas: una asus, gracias de
  antemano" makes advice of Yas's "que placa tienes?".
- **Daily files with the date only in their names lose days.** With a question at [20:00:00] in
  2019-03-04.log and its answer at [20:03:00] in 2019-03-05.log, the wait is 3 min.
- **Saved advice doesn't merge with its log,** though both are likely to be on one stick. Opened
  together, each entry's answer but the last is there twice, once with the next entry's
  "== 4 Mar 2019 ==" among its author's words.
- **A mention doesn't tell numbered names apart.** "Guest101: limpia la ram" is guessed to reply to
  Guest202, who spoke later. Guest101 is then unanswered, and their thanks counts for nothing.
- **Thanks that run on from a short or a partial quotation are missed,** as in "> la ram gracias",
  or "> limpia la ram gracias Chino" when Chino said "limpia la ram con una goma".
- **A version number can change the date.** In a log with no dates, a message's second line "2.6.18"
  is left out, and what follows is dated 2 June 2018.
- **Two copies in one paste count twice,** in the questions and in Advice.

## 9 January 2027, a second review, at 822e3e6

The code is as it was above, so those bugs stand, and I looked elsewhere. In the packed page, in
Chromium, I tried pasting and dropping in parts, a file alone and then with others, encodings, files
cut short, a whole stick's files at once, and names and words that look like a log's own marks.

These went well: corrections and Undo in two tabs, Copy, UTF-8 merged with Windows-1252, 1,710 daily
files, and single messages of up to 16,000 lines. So did 1,750 random clicks, keys, zooms and resizes
on five logs, with no panic. No proved claim failed. 150,000 messages of varied words took 18 s to
open, and 13 s on a reload, which is more than README.md's "few seconds" for its own test. In one of 16
layouts, a message with several long web addresses overlapped the next by a line. I had no real log.

### Bugs, worst first

**7. A correction vanishes from the file that it was made in, after an unrelated one is made.**

    a.log:  20:00 <Pepe> la pc da 3 pitidos, que puede ser?
            20:01 <Yas> Pepe: ño
            --- Day changed Tue Mar 05 2019
            09:00 <Ana> hola

    b.log:  --- Log opened Mon Mar 04 10:00:00 2019
            10:00 <Lisa> quien tiene el driver?
            10:01 <Roly> Lisa: yo no

Open a.log, and correct Yas's line to start a conversation. Open both files, and correct Roly's line
in the same way. Then open a.log alone again.

- Right: Yas's correction holds, and Pepe is unanswered, as happens if Roly's line is left alone.
  README.md says that corrections stay in the browser, and that making one changes no other.
- Seen: Corrections is empty, with no warning. Yas replies to Pepe again, and "0 of 1" are
  unanswered. The correction shows only while both files are open.
- It's the same with Pepe's and Yas's lines under "--- 4/3/19 ---", and the others under
  "--- 3/25/19 ---".

**8. An archive that's pasted in parts loses all but one of them.** Click "Open a log". Paste March
(7 lines), then April (1,200 lines, 62 KB), then May (1,500 lines), and click Untangle.

- Right: all three are opened, as short pastes are, or the page says that it dropped or refused one.
- Seen: only April's 1,200 messages are opened. April silently took March's place. Pasting May did
  nothing at all, and nor did a short paste after it. Only the count and the dates give it away.

**9. Words that begin with a key or a tag in angle brackets are taken for a quotation.**

    [2017-01-09 20:01] <Chino> <Supr> al arrancar
    [2019-03-04 20:00] <Pepe> como entro al bios?
    [2019-03-04 20:01] <Yas> <Supr> al arrancar
    [2019-03-04 20:02] <Pepe> Yas: gracias

- Right: Yas's line is Pepe's thanked answer, in 1 min, as it is without the brackets. Nobody is
  called Supr, so it's no line pasted from the log.
- Seen: Yas "quotes" Chino, after 784 days. Pepe is unanswered, and there's no thanked answer.
- Such a message isn't read as a question either. A log of `<Ctrl>+<Alt>+<Supr> no responde, que
  hago?` and `<img src="foto.jpg"> no me sale, alguien sabe por que?` has "0 of 0" questions.

**10. A log that starts partway through a day has that day put 49 years before the next.** This is
any stretch that's copied out of the middle of an irssi log.

    23:58 <Pepe> la pc da 3 pitidos, que puede ser?
    --- Day changed Tue Mar 05 2019
    00:01 <Chino> > la pc da 3 pitidos <- limpia la ram

- Right: the wait is 3 min, or at worst isn't measured. No date in the log is wrong.
- Seen: the median time to an answer is "17,959 days". If Chino says "Pepe: limpia la ram con una
  goma", the two lines aren't linked, and Pepe is unanswered.

**11. A phone number on its own line is cut from a message, along with all that follows it.**

    [20:00] Pepe: quien tiene el telefono del taller?
    [20:03] Chino: Pepe: llama al
    7-832-1234
    y pregunta por Mayito
    [20:05] Pepe: Chino: gracias

- Right: Chino's message has all three lines. SPEC.md says that saved conversations keep the original
  wording. README.md lets a date end a message in such a log, but this is no date in any order.
- Seen: the thanked answer, and the saved conversation, have just "Pepe: llama al". The other two
  lines are counted as "lines that nobody said".

**12. Everything that some WhatsApp members say is left out, because of their names.**

    4/3/19, 20:00 - Pepe: la pc da 3 pitidos, que puede ser?
    4/3/19, 20:03 - 𝓨𝓸𝓪𝓷𝓭𝓻𝓲 𝓡𝓸𝓭𝓻𝓲𝓰𝓾𝓮𝔃: Pepe: limpia la ram

- Right: there are two messages, and Pepe waited 3 min. The name has 16 letters, and README.md says
  that no line with a stamp and a speaker is left out.
- Seen: there's one message, Pepe is unanswered, and one line is one "that nobody said". The names
  "Yas :D", "- Leo -" and ":)" lose their messages too.

**13. An IRC line that begins with a color code becomes part of somebody else's message.** Here ^C is
the byte 3, which mIRC writes unless it's told to strip codes.

    [20:00] <Pepe> la pc da 3 pitidos, que puede ser?
    ^C01[20:03] <Chino> Pepe: limpia la ram

- Right: Chino answers in 3 min, or the page says that it couldn't read a line. README.md says that
  most IRC logs will do.
- Seen: "1 message from 1 person", with nothing left out. Chino's line is shown as Pepe's words, and
  Pepe is unanswered. Colored notices join messages too, and "Chino: ^C04gracias" is no thanks.

### For the owner to decide

I saw each of these. They follow README.md's rules or fall in a gap that it names, but could hurt.

- **Two members' own copies don't merge.** If one phone calls Pepe "Jose Club", his question is there
  twice, and the second "answers" the first in under a minute. IRC copies whose clocks differ by two
  seconds have every message twice. Neither gets a warning.
- **A notice can answer a question,** which then leaves the unanswered list. "* Ana ha entrado en
  #club" does, and so does "Ana: Ana se unió usando el enlace de invitación de este grupo".
- **Lines that aren't understood join the message above, uncounted.** After one dated line, 500 of
  XChat's make "1 message from 1 person". So does a file that changes between UTF-8 and UTF-16.
- **A clock in words becomes part of the name.** "4/3/19 1:02 de la tarde - Pepe: …" is said at 01:02
  by "de la tarde - Pepe", who isn't the same person as "de la mañana - Pepe".
- **A short export with the month first is a month out for each day,** and no control says otherwise.
  A question on 3/4/19 and its answer on 3/5/19 are put on 3 April and 3 May, and aren't linked.
- **A wrong date at the very start counts as a wait.** After a blackout, a first line that's dated
  2000-01-01 and quoted in 2019 waited "7,002 days".
- **One message can't answer two people's separate questions.** Choosing it for the second sets the
  first choice aside, and that question is unanswered again. The toast doesn't say so.
- **A copy that was cut short adds a damaged twin** of its last message when it's merged with a whole
  one. The twin can become the thanked answer, with half a stamp among its words.
