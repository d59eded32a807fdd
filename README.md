# Untangle the Club Chat

A computer club passes its chat log around on memory sticks, and good advice gets buried in the
crosstalk. This page pulls years of that log apart into conversations. It shows how long each question
waited for an answer, lists the ones that nobody took up, and saves the advice as text. There's no
server, and the log never leaves the computer.

It's written in Stet, whose pages are experimental, and its controls are in English. It has only been
tried in Chromium, and never on a real club's log.

## Try it

This serves the page at http://127.0.0.1:8080:

    stet run --watch

This makes untangle.html, one file that opens straight from a memory stick:

    stet release && python3 pack.py site/dist untangle.html

The page starts with a made-up sample. Paste this log onto it, and click **Untangle**.

```
[2019-03-04 20:00] <Pepe> la pc da 3 pitidos, que puede ser?
[2019-03-04 20:01] <Lisa> quien tiene el driver de la epson
[2019-03-04 20:02] <Yas> Pepe: ño
[2019-03-04 20:05] <Chino> > la pc da 3 pitidos <- limpia la ram con una goma
[2019-03-04 20:30] <Pepe> Chino: arrancó, gracias
[2019-03-05 09:00] <Mayito> lo puse en el ftp del club
```

The panel counts 6 messages in 3 conversations. The median time to an answer is "5 min", and "1 of 2"
questions are unanswered.

1. Click **Lines**. Beside each message is its *link*, which says whom it replies to. Chino's comes
   from his *quotation* of Pepe, and Yas's is a *guess* from the name. Yas replied first, but Pepe
   thanked Chino, so Chino's line is the *thanked answer*. You can click a link to see why it's
   there, or to make a *correction*.
2. The page has missed that Mayito answers Lisa. Click the flag beside Lisa's line, and pick Mayito's.
   That's now a *chosen answer*, so there are 2 conversations, and "0 of 2" questions are unanswered.
   The flag can also say whether a line is a question, or that nobody answered it. All of these are
   called *marks*.
3. Click **Advice**, which lists the chosen and thanked answers, and then **Save as text**. You get
   advice.txt:

```
== 4 Mar 2019 ==
[2019-03-04 20:00] <Pepe> la pc da 3 pitidos, que puede ser?
[2019-03-04 20:05] <Chino> > la pc da 3 pitidos <- limpia la ram con una goma

== 4 Mar 2019 ==
[2019-03-04 20:01] <Lisa> quien tiene el driver de la epson
[2019-03-05 09:00] <Mayito> lo puse en el ftp del club
```

4. Click Pepe's first line to hide the other conversation and see this one's waits. **Save as text**
   now gives 4-mar-2019-pc-da-3-pitidos.txt, which has the four lines by Pepe, Yas and Chino.
5. Click **Corrections**, and then **Save to a file**. Another member can add corrections.json to their
   own copy of the log, even a longer one. Your browser keeps the log, the corrections and the marks
   for your next visit.

You can also drop a log's files on the page. It reads IRC logs, WhatsApp exports, messages copied out
of WhatsApp, and most other lines that begin with a *stamp* of the time and then a name, in Spanish or
English. The strip zooms from a band of activity to braided conversations, and then to lines. Use the
buttons, a pinch, Ctrl with the wheel, or + and −. Drag, scroll or press the overview to move along.

## What's proved, and what's only tested

To check it all, run `stet prove --thorough` and then `stet test --thorough --scripts`.

The proofs hold for any log, guesses, corrections and marks, but say nothing of a call that panics or
runs out of memory. They start from what the page makes of the text, and that's **only tested**. It
includes decoding a file, reading each line's kind, date and name, telling quoted words from the
author's own, finding questions and thanks, and telling whom a name means. So a misread line gives a
wrong figure with every proof still true, as the [known limits](#known-limits) show.

**Reading and saving.** These are proved:

- A message starts only at a line that's read as a stamp and a speaker, and no such line is left out.
  It starts a new message unless its stamp could have been typed or pasted into the one above.
- A message ends only at a byte order mark, or at a line that looks like a stamp, a date or a
  session's start or end. Its text is the log's own lines, in order, apart from line ends and byte
  order marks. Any other line that isn't blank is counted as left out.
- Merging dated files loses no message and rewords none. Each is there as often as in the file that
  has it most.
- A saved conversation is the text of its messages, in the log's order, and nothing else.

It's only tested that pastes are kept, that notices are told from messages and pasted lines from a
change of style, and that files are matched up, put in order and counted rightly.

**Links.** These are proved:

- Every message belongs to exactly one conversation, which is the one that it replies into, and it
  can reply only to an earlier message. One that replies to nothing starts a conversation.
- A correction outranks quotations and guesses. The message replies to the one that the member picked,
  if that's above it.
- A quotation outranks any guess. No guess is used if an earlier message has all the words of a quoted
  line, or of six or more in quotation marks, and isn't too old for that kind of quotation.
- A quotation links only to a message that has its words, or at least the first three if the reply
  follows in the same line. That's the latest such message, unless it's too old, has a quotation of
  its own, or doesn't fit a quoted name or time.
- Unless it names its speaker, a quotation of under three words reaches back only a day. So does a
  longer one, to a message that has the words only inside quotations and is linked by none of them.

The guesses are only tested. So is the rest of finding a quotation's source: who first said the words,
whom a quoted name means, and where a reply begins in a quoted line.

**Corrections and marks.** They're filed under a *fingerprint* of a message's time and text. These are
proved:

- No two messages of a log share a fingerprint, and each correction or mark reaches just the message
  with its own. A longer copy that gives a message the same time and text gives it the same
  fingerprint, unless the added start has a message with that time.
- Making or removing one leaves all those about anything else saved as they were, for any log. That
  its fingerprints lead back to its own message is checked on every call.
- The file of corrections reads back with all that are about this log, and no others, if the
  browser's JSON parser is right. Adding a file changes none that's already saved.
- A mark outranks the page's reading of what's a question, and a question that's marked as answered by
  nobody has no answer.
- No mark or thanks changes a link, except that choosing an answer from outside its question's replies
  also corrects it to reply to that question.

It's only tested that they're kept in the browser, that Undo works, which of a file's are added and how
they're counted, and that they carry over between copies that are merged or that read a date
differently.

**Answers and waits.** These are proved:

- Every answer is a later message by somebody else, whose chain of replies leads up to the question.
- A chosen answer is the answer if it fits that rule, and is otherwise set aside. Failing that, the
  thanked answer is, unless a member says that nobody answered or that it isn't a question. Failing
  that, it's the first reply from someone else, to the question or to what its author added under it.
- A thanks counts for its author's latest earlier question in the conversation, if it replies to what
  could be that question's answer and isn't a question itself. The last that counts decides, and none
  is missed.
- The advice has just the questions with a chosen or a thanked answer, once each, the latest first,
  and knows which are which. A saved entry is a heading and then the log's own text for the chain of
  replies from the question to its answer.
- Every question is in the one group of waits that its label describes. The unanswered list has just
  those with no answer, and the median is that of the measured waits.
- A conversation's figures list each reply from one person to another once, with the wait between
  their stamps unless a clock was wrong. Its median and its longest wait are of just those. No wait
  is over a day longer than the whole strip.

It's only tested that wrong dates are noticed, and that advice.txt has every listed entry in order.

**The page itself is only tested,** with its searches, its controls and the band's figures. Page tests
read back what it shows and saves, including the example above. Other tests generate logs, copies,
names, pastes and corrections, and several compare the results with slow, plain models. At least 98% of
the sample's links stay within the right conversation, but the sample and the guesser have one author.
test/years_of_chat.py opens 150,000 messages in the packed page, which takes a few seconds for its log.

## The rules

These are what the page goes by, except where a [known limit](#known-limits) says otherwise.

### Opening a log

- Pastes add up to one log while the "Open a log" dialog is open. A short one into the text box goes at
  the cursor, and any other at the end, on a new line. Remove clears them all, and a paste with the
  dialog closed starts afresh.
- Pastes and files aren't opened together. A paste is refused while files are chosen, and files set
  aside what was pasted until they're removed. The page says so.
- Files with dates are merged. A message with the same date, time and text in several is kept once, or
  as often as any one file has it, and the page says how many repeats it left out. The text includes
  the stamp and the name, but not spaces at its very end.
- Each file keeps its order, and where two disagree, the one that starts sooner wins, or else the first
  by name. Otherwise messages go by time, so one copy fills another's gaps.
- A file with no dates isn't merged, and follows the one before it by name. Any file takes its days
  from the one before, until its first date.

### Messages and notices

- Where a line could be the log's or a member's, the log wins. So a line that's stamped just as the
  log's are ends the message that it's in. In a log without dates on its stamps, so does a line that
  looks like a date.
- Another stamp inside a message is taken as typed or pasted if it lacks the date, the brackets or the
  dash that the message's has, and isn't in the log's usual style. But more than 20 in a row, or 1,000
  that lack the date, are the log going on in another style, as they are in a new file or session.
- A line that's copied out of WhatsApp, as in "[21:15, 4/3/2019] Ana: hola", is a message. But inside a
  message of a log that starts in another style, it's a quotation, unless there are more than 1,000 in
  a row, or more than 20 that the log doesn't go on from.
- A stamp with no year starts no message. That's XChat's "Mar 04 21:15:02", and a phone's
  "[4/3 21:15]", which can still be quoted.
- Notices, such as "Ana has joined", are left out, and counted before a log is opened. Those that look
  like speech, such as "* Ana Quit (Ping timeout)", are known from a list, which is mostly in English.
- A WhatsApp stamp has a date, and then a dash or square brackets round it all. In brackets with the
  year first, it also needs a comma after the date. If a stamp in brackets or with the year first has
  no comma, IRC may have written it. So there a line that begins with marks and a space, as
  "*** Topic is: cables" does, is IRC's, unless the name ends with a mark too, as "- Leo -" does.
- A WhatsApp name is all that stands between the stamp, with its dash, and the first colon that a space
  follows or that ends the line. The line is a notice if that colon comes after more than 64
  characters, after the word "topic", or inside quotation marks or brackets that close at the line's
  end. A line with no such colon, or that starts with a `<nick>` or has a tab before the colon, is read
  as in any other log.

### Dates and waits

- *Earlier* means higher in the log, whatever the clock says, so a stray date doesn't move its message.
  A reply has no measured wait if it's dated before its question, or if a stray date among the others
  would add more than a day.
- 4/3/19 is in March, unless more of the log's own dates need the month first than the day. The years
  70 to 99 are in the last century.
- In a log without dates on its stamps, a clock that's put back more than five minutes starts a new day.
- A line that opens a log or changes its day, such as "--- Day changed mar abr 02 2019", can have
  English or Spanish short names, whatever their capitals, their accents or a final dot.

### Names

- Each line shows its name as written. Names that differ only in capitals, or in underscores at the
  end, are one person, even if they belong to two contacts. "Raul" isn't "Raúl", though a mention of
  either is a clue to both.
- A name that's written whole, with its number or its further words, points to just that person in a
  mention or a quotation. The longest name that fits counts, and "Yoan88" is taken for "Yoan_88".
- A first name alone, or a nick without its number, is a clue to all who share it, though a pasted line
  tries its exact name first.
- If nobody in the log has just that name, "José Luis" is a clue to José Luis Pérez, and "Yoan_77" or
  "José Antonio:" to nobody. Anywhere else in a mention, a stranger's further words can't be told from
  the sentence.

### Quotations

- A quotation is a line that begins with `>`, a line pasted from the log, or words in «», “” or "". It
  links to the latest message that said those words, or if nobody said them as their own, to the latest
  that has them at all. Several quoted lines are looked for together first.
- A pasted line needs a `<name>`, or a stamp that a person wouldn't type, which is one in brackets or a
  date with seconds or a dash. So "10:30 meeting: bring cables" quotes nothing.
- A reply can *run on* in the quoted line, as in "> limpia la ram gracias". Its words are then its own,
  if the quoted words before them end an earlier message and number from 3 to 39.
- Titles, commands and error messages look like quotations, so three kinds reach back only a day. They
  are a `>` line of under three words, under six words in quotation marks, and words that the earlier
  message has only inside a quotation of its own. One or two words in quotation marks must also be a
  whole message. A line with its speaker's name, pasted or as in "> Ana: ok", reaches back any distance.
- If no source is in reach, the page guesses from names, shared rare words and timing.

### Questions, thanks and answers

- Only a message's *own words* count, which are those outside quotations and web addresses. An address
  has "://", begins with "www.", or has both "/" and "=". The wordings below count as whole words in a
  row, whatever their capitals, their accents or the punctuation between them, and no others do.
- A question has a `?` or a `¿` of its own, or one of these pairs:
  - "alguien" and then "sabe", "tiene", "conoce", "puede" or "ha";
  - "quien" and then "tiene" or "vende";
  - "anyone" or "anybody" and then "know" or "have".
- A thanks has "gracias", "thanks" or "thank you", and isn't marked or read as a question.
- An answer is a later message by somebody else that's *under* the question, which means that its chain
  of replies leads up to it. It's the chosen one, or else the thanked one, or else the first reply. A
  question that a member says nobody answered is unanswered, whatever replies it has or gains.
- The thanked answer is the message that a thanks replies to. It answers the latest earlier question
  that the thanks' author asked in that conversation, and of several thanks the last decides. It counts
  as a chosen answer does, but is shown as thanked, changes no link and isn't among the corrections.
  A thanks' own link is often a guess, so correct that link if the wrong reply is thanked.
- A thanks changes nothing if its author asked nothing there, or if it replies to nothing that could be
  that question's answer. An earlier thanks then stands, and this one isn't passed to an older question.

### Corrections and marks

- A correction moves one link, and the replies under it follow. If its parent isn't earlier in this copy
  of the log, the message starts a conversation.
- A mark outranks the page's reading in every figure but the waits between a reply and its parent.
- Choosing an answer that isn't under its question also corrects its link, even against a quotation.
  One Undo takes back both, but removing the choice later leaves that correction.
- A choice is *set aside* while its answer is missing from this copy or isn't under the question, or
  while the question isn't one, as marked or else as read. The page acts as without it until it fits.
- Adding a file settles a message's link, whether it's a question, and its answer separately, and your
  own wins each time. So it does on an identical line at the same time on another day, unless the open
  log has both lines. The file can still set one of your choices aside, and the page then says so.
- Corrections and marks carry over to other copies, and between a dated file alone and that file opened
  with others, even if they change its dates. Making, removing or undoing one takes no other away from
  any copy. If two copies have different ones on a line, the open log shows one, and removing that
  leaves the other.
- In a log with no dates, they carry over only to a copy that starts on the same day. Two copies that
  are opened one at a time have to read a line such as "--- 3/4/19 ---" the same way. Identical lines in
  one minute are told apart only by counting, so a correction can land on an earlier twin that its own
  copy lacked, or on one in a file with no dates.
- An older copy of this page skips the marks in a file, and drops those in the browser when it saves a
  correction there. It doesn't show a correction that was made in this browser on a line whose date
  another file had changed. Some older copies didn't read Spanish days, so corrections and marks that
  they made on such a log don't carry over, and have to be made again.

### Advice and saved files

- Advice is listed with the latest question first, and what's listed is saved in the log's order. Its
  search looks at just the question and the answer. Every search takes part of a word, or an author's
  name.
- A conversation can be copied, or saved with its date in the file's name. A saved file is UTF-8 with LF
  line ends, and no byte order marks at the starts of lines.

## Known limits

**Some lines are misread.**

- An IRC line that begins with a color code joins the message above it, and a code just before
  "gracias" hides the thanks.
- Other lines that aren't understood join the message above too, and aren't counted as left out.
  XChat's do, and so does the rest of a file that changes between UTF-8 and UTF-16.
- In a log without dates on its stamps, a phone number such as "7-832-1234" on its own line is cut from
  its message, with all that follows it. So is a version such as "2.6.18", which also sets the date.
- A notice that isn't on the list, such as "* Ana ha entrado en #club", is read as a message, and can
  answer a question.
- A clock in words becomes part of the name, so "1:02 de la tarde - Pepe" is said at 01:02 by "de la
  tarde - Pepe".
- A paste is ignored, with no warning, while "Forget this log?" is showing.

**Some dates are wrong.**

- If a log starts partway through a day, the lines before its first date are put in 1970. A reply to
  one of them then goes unlinked, or seems to have waited decades.
- A wrong date at the very start or end of a log can pass for a true one, and count in a wait. So can
  one at either end of a file that's merged, unless it's over ten years from the rest.
- A date in a file's name isn't read, so daily files with no other date can lose whole days from a wait.
- An export with the month first is read with the day first if none of its days is after the 12th. No
  control says otherwise.

**Some copies don't merge.**

- Two members' copies have messages twice, with no warning, if their clocks or their names for someone
  differ. A question can then be answered by its own twin.
- Two copies in one paste count twice.
- A copy that was cut short adds a damaged twin of its last message, which can become a thanked answer.
- Saved advice that's opened with its log repeats each answer but the last, with the next entry's heading
  among its words.

**Some quotations, questions and answers are missed.**

- A question mark that runs on from a quotation is missed if the quoted message has as many anywhere, or
  if the reply has a second line. The message may then be taken for a thanks.
- A quotation of 40 words or more loses to a guess if the reply runs on from it.
- A thanks is missed if it runs on from under three words, as in "> la ram gracias", or from words that
  don't end the quoted message.
- A line that begins with a key or a tag in angle brackets, as in `<Supr> al arrancar`, is taken for a
  pasted line. It can be linked to the same words years before, and isn't read as a question.
- The sense of a thanks isn't read, so "no gracias" counts. A polite "gracias igual" or "gracias de
  antemano" can make advice of an unhelpful reply, in place of the real answer.
- One message can't answer two people's separate questions. Choosing it for the second sets the first
  choice aside, and the toast doesn't say so.

## The code

In site/src, `log` reads the text, `clues` finds quotations and makes guesses, `rules` decides and
measures, and `strip` works out the geometry. Each claim stands beside the code that it's about. Only
`state` and `views` have vars or views. Tests are filed beside their subject, and share helpers.tests.

It uses Stet's look, panes, gestures, combobox, dialogs, tabs, toasts, tooltips, uploads and icons.
It leaves out these parts:

- extra/zoomable scales one picture both ways, and the strip changes what it draws as it stretches.
- extra/data_table isn't needed, since the lists are of whole messages, in time order.
- extra/undo restores a whole value, which would erase a correction that another tab has just made.
- widgets/menus can't hold the search that choosing an answer needs, so marks are set in a dialog.
- widgets/shortcuts isn't needed, since the only keys are Escape and the strip's own.
