# Untangle the Club Chat

Paste years of a busy chat room, and this page pulls it apart into conversations. It shows how long
each question waited for an answer, and lists the ones that nobody took up. An asker's thanks points
to the real answer, or members can mark it, and pass that advice on. There's no server, and the log
never leaves the computer.

It's written in Stet, whose pages are experimental. It has only been tried in Chromium.

## Using it

- **Open a log** by pasting it or dropping its files. Most IRC logs, WhatsApp exports, messages copied
  out of WhatsApp and other lines that begin with a time and a name will do, in Spanish or English.
  Files that overlap are merged, and a long log can be pasted in parts. Until then it shows a
  made-up sample.
- **Zoom** from a band of activity to braided conversations, and then to lines. Use the buttons, a
  pinch, Ctrl with the wheel, or + and −. Drag, scroll or press the overview to move along.
- **Click a conversation** to hide the rest, see its waits, and save or copy it as text.
- **Click the link beside a line** to see why it's there, and to correct it.
- **Click the flag beside a line** to mark it as a question or as not one, to choose its answer, or
  to say that nobody answered it.
- **Advice,** beside the strip, lists each question that has a chosen or a thanked answer, and says
  which. Search it, and save what's listed as one text file.
- **Corrections and marks** stay in the browser, as the log does, and are listed under Corrections.
  They can be saved to a file, which another member can add to their own copy of the log, even a
  longer one.

To run it, and to make one file that opens straight from a memory stick:

    stet run --watch
    stet release && python3 pack.py site/dist untangle.html

## The rules that it keeps

The rules in these tables are proved, for any log, guesses, corrections and marks. A proof says
nothing of a call that panics or runs out of memory. The files are in site/src, and "Rules and
limits", below, explains the terms.

The proofs start from what the page makes of the text, and that's **only tested**:

- decoding a file, telling what kind of line each is, and reading its date, time and name;
- splitting text into words, and telling quoted words from the author's own;
- telling which messages read as questions or say thanks, which spellings are one person's name, and
  whom a name points to;
- keeping each part of a log that's pasted, or saying that it wasn't kept.

So a misread date or a missed question gives a wrong figure with every proof still true. REVIEWS.md
has examples. These are only tested too:

- the guesses from names, rare words and timing;
- that the page passes the open log to these rules, and draws, words and downloads what they return,
  which page tests compare with answers worked out by hand;
- keeping corrections and marks in the browser, Undo, and matching them between copies that are
  merged or that read a date differently;
- the searches, the controls and the strip, including the band's counts and medians.

### Reading and saving

| Proved | In | Only tested |
|-|-|-|
| In a file, a message starts only at a line with a stamp and a speaker, and no such line is left out. It starts a new message unless its stamp could have been typed or pasted into the one above. | log/reader, rules/archive | Telling a paste from a change in the log's style, and keeping notices out of messages. |
| A message ends only at a line with a stamp, a session, a date or a byte order mark. Its text is the log's own lines, in order, unchanged apart from line ends and byte order marks. Any other line that isn't blank is counted as left out. | log/reader | Taking the words that are shown from that text. |
| Merging dated files loses no message and rewords none. Each is there as often as in the file that has it most. | log/merging | Handing each file to the merge, the order of the result, telling which messages are the same, placing files with no dates, and the count of repeats. |
| A saved conversation is the text of each of its messages, in the log's order, and nothing else. | rules/transcript | |

### Links

| Proved | In | Only tested |
|-|-|-|
| Every message belongs to exactly one conversation, which is the one that it replies into. A message that replies to nothing starts one. | rules/threads | |
| A message can reply only to an earlier one. | rules/links, threads | |
| A quotation outranks any guess. No guess is used if an earlier message in reach has all the words of a quoted line, or of six or more in quotation marks. | rules/links, archive | Finding the source when the reply runs straight on in the quoted line. |
| A quotation links only to a message that has the quoted words, or the first three or more if the reply runs on. It's the latest such message in reach, except that one with a quotation of its own can give way to an earlier one, and so can one that doesn't fit a quoted name or time. | clues/searches, quotations, memory | That the earlier one is the words' real author, and that a quoted name leads to the right person. The order in which a name, a time and a run-on are tried. |
| Unless it names its speaker, a quotation of under three words reaches back only a day. So does a longer one, to a message that has the words only inside quotations. | clues/searches, quotations | The second limit, when that message itself quotes an earlier one. |
| A member's correction outranks quotations and guesses. The message replies to the one that was chosen, if that's above it. | rules/notebook, links | |

### Corrections and marks

They're filed under a message's *fingerprint*, which is made from its time and its text.

| Proved | In | Only tested |
|-|-|-|
| No two messages of a log share a fingerprint. Each correction or mark reaches the message with its fingerprint, and no other. | rules/fingerprints, notebook | |
| A message keeps its fingerprint in a longer copy that gives it the same time and text, unless the added start has a message with that time. | rules/fingerprints | |
| The file of corrections reads back with every correction and mark that's about this log, and no others. Adding a file changes none that's saved. | rules/notebook, saving | Knowing your own when the file's copy put its message on another day, and the counts that are shown when a file is added. The browser's JSON parser is trusted. |
| Making or removing a correction or a mark leaves all those about anything else saved just as they were, for this log or any other. That its new fingerprints lead back to its own message is checked on every call. | rules/saving, notes | That it then holds in each open file alone, what becomes of another copy's on the same line, and Undo. |
| A mark outranks the page's reading of what's a question. A question that's marked as answered by nobody has no answer. | rules/marks, archive | |
| No mark or thanks changes a link, except that choosing an answer that isn't under its question also corrects it to reply to that question. The guesses read a thanks as they do any message. | rules/archive, notes | Saying so beforehand, and offering every later message by somebody else. |

### Answers and waits

| Proved | In | Only tested |
|-|-|-|
| Every answer is a later message under its question, and nobody answers themselves. | rules/archive | |
| A member's chosen answer is the answer if it fits that rule, and is otherwise set aside. | rules/notebook, marks, archive | |
| Failing that, the thanked answer is, unless a member says that nobody answered or that it isn't a question. It's never given as a chosen one. | rules/archive | That a thanks adds nothing to Corrections or its file. |
| Where no mark or thanks decides, the answer is the first reply from someone else, to the question or to what its author added under it. None is missed. | rules/waits, archive | |
| A thanks counts for its author's latest earlier question in the conversation, if it replies to somebody else's message under that question and isn't a question itself. The last that counts points to the thanked answer, and none is missed. This follows corrections and marks. | rules/thanks, archive | |
| The advice has just the questions with a chosen or a thanked answer, once each, the latest first, and knows which are which. A saved entry is a heading and then the log's own text for the chain of replies from the question to its answer, in order, and nothing else. | rules/advice, transcript | That the saved file has every listed entry, in the log's order. |
| Every question is in exactly one group of waits, which is the one that its label describes. The unanswered list has just those with no answer, and the log's median is that of the measured waits. | rules/questions, waits | |
| A conversation's figures list each reply from one person to another once, with the wait between their stamps unless a clock was wrong. Its median and its longest wait are of just those. No wait is over a day longer than the whole strip. | rules/measures, waits, archive | Deciding which dates are wrong. |

### How it's tested

Generated logs in twelve forms are written out and read back, with each kind of line end, mixed with
each other, and dealt out into files. Generated copies, with gaps, repeats and disagreements, are
opened together. The quotations that are found in generated chats are compared with those of a slow
finder. Generated thanks, marks, corrections and other members' files are compared with a plain model,
and changes that are made in one copy are looked at in seven others. Names that overlap, WhatsApp
names, days in both languages and runs of pastes are generated too. test/years_of_chat.py opens the
packed page from disk with 150,000 messages, in one file, then pasted in four parts, and then in two
files that overlap. Each takes a few seconds. It then adds 3,000 choices, makes one, and saves the
advice, most of which is thanked. Last, it opens a chain of 150,000 replies, half of them thanks.

**Guesses can be wrong.** At least 98% of the sample's links stay within the right conversation, but
the sample and the guesser have one author. It hasn't been tried on a real club's log.

## Rules and limits

- **Earlier** means higher in the log, whatever the clock says. A stray date doesn't move its
  message. A reply has no measured wait if it's dated before its question, or if a stray date would
  add more than a day. A wrong date at the very start or end of a log can pass for a true one. So
  can one at either end of a file that's merged, unless it's over ten years from the rest.
- **A quotation** is a line that begins with `>`, or a line pasted from the log, or words in «», “”
  or "". It links to the latest message that said those words, or if nobody said them as their own,
  to the latest that has them at all. Several quoted lines are looked for together first. Quotation
  marks also go round titles and error messages, so fewer than six words in them reach back only a
  day, and fewer than three count only if they're a whole message.
- **No rule can always tell a command or an error message from a quotation.** So these too reach back
  only a day: a `>` line of fewer than three words, and any quotation whose words the earlier message
  has only inside a quotation of its own. If nothing is in reach, the page guesses. The words with
  which a reply runs on from a quotation are its own, and several quoted lines count together. A line
  with its speaker's name, pasted or as in "> Ana: ok", reaches back any distance.
- **A pasted line** needs a `<name>`, or a stamp that a person wouldn't type: one in brackets, or a
  date with seconds or a dash. So "10:30 meeting: bring cables" quotes nothing.
- **Names** that differ only in capitals, or in underscores at the end, are one person, for answers,
  waits, mentions and counts. So two contacts who are named so are taken for one. Each line shows its
  name as written. "Raul" isn't "Raúl", though a mention of either is a clue to both.
- **A name that's written whole,** with its number or its further words, points to that person in a
  mention or a quotation, and not to others who share a part of it. A first name alone, or a nick
  without its number, is a clue to all who share it, though a pasted line tries its exact name first.
  The longest name that fits counts, and "Yoan88" is taken for "Yoan_88". If nobody in the log has
  just that name, "José Luis" is a clue to José Luis Pérez, and "Yoan_77" or "José Antonio:" to
  nobody. Anywhere else in a mention, a stranger's further words can't be told from the sentence.
- **A question** has a `?` or a `¿` of its own, outside quotations and web addresses. Or its own
  words have one of these pairs, as whole words in a row, whatever their capitals, their accents or
  the punctuation between them. No other wording counts:
  - "alguien" and then "sabe", "tiene", "conoce", "puede" or "ha";
  - "quien" and then "tiene" or "vende";
  - "anyone" or "anybody" and then "know" or "have".
- **A mark outranks the page's reading,** in every figure but the waits between a reply and its
  parent. A question that a member says nobody answered is unanswered, whatever replies it has or
  gains. With no choice, the answer is the thanked one, or else the first reply from someone else.
- **A thanks** has "gracias", "thanks" or "thank you" among its own words, outside quotations and web
  addresses. They count as whole words, whatever their capitals, their accents or the punctuation
  between them. No other wording counts, and the sense isn't read, so "no gracias" is a thanks. A
  question, as marked or else as read, never is. As for questions, a web address has "://", or
  begins with "www.", or has both "/" and "=". So "club.cu/gracias" is taken for words.
- **A thanked answer** is the message that a thanks replies to. It answers the latest earlier question
  that the thanks' author asked in that conversation, and of several thanks the last decides. A
  member's choice that holds outranks it, and so does saying that nobody answered. It counts in the
  figures and the advice as a chosen answer does, but the list and its line say that it was thanked.
  It changes no link, and isn't among the corrections or in their file. It's only as good as the
  thanks' own link, which is often a guess, so correct that link if the wrong reply is thanked.
- **A thanks changes nothing** if it replies to nothing, or if its author asked nothing earlier in
  that conversation. Nor does it if what it replies to can't be an answer, being the asker's own
  message or not under the question. An earlier thanks for that question then stands, and this one
  isn't passed on to an older question.
- **A chosen answer** is a later message by somebody else. It's *under* its question if its chain of
  replies leads up to it, through anybody's messages. Choosing one that isn't also corrects its link,
  even against a quotation, and one Undo takes back both. No other mark changes a link, so removing
  the choice later leaves that correction.
- **A choice is set aside** while its answer is missing from this copy or isn't under the question,
  or while the question is marked as not one. So it is if only a mark made that a question, and the
  mark is removed. The page acts as without the choice until it fits again.
- **Adding a file** settles a message's link, whether it's a question, and its answer separately, and
  your own wins each time. The file's links and marks can still set one of your choices aside, and
  the page then says so. Two copies can put one message on different days. So a file's correction or
  mark is also left out if you have a different one on an identical line at that time of day, unless
  the open log has both lines.
- **An older copy of this page** knows nothing of marks. It skips those in a file, and drops those in
  the browser when it saves a correction there. Nor does it show one that was made in this browser
  on a line whose date another open file had changed.
- **Advice** is listed with the latest question first, and saved in the log's order. A saved entry is
  its question's date, the question, the chain of replies that leads to the answer, and the answer.
  Its search looks at just the question and the answer. Like the page's other searches, it takes
  part of a word, or the author's name.
- **A correction** moves one link, and the replies under it follow. If its parent isn't earlier in
  this copy of the log, the message starts a conversation.
- **Corrections and marks carry over** to other copies, and from a dated file to that file opened with
  others, even if they change its dates. One that you make with several files open also holds in its
  own dated file alone. Making, removing or undoing one takes no other away from any copy. If two
  copies have different ones on the same line, the open log shows one, and removing that leaves the
  other. In a log with no dates, they carry over only to a copy that starts on the same day. Between
  two copies that are opened one at a time, a line such as "--- 3/4/19 ---" has to be read the same
  way. Identical lines in one minute are told apart only by counting, so a correction can land on an
  earlier twin that its own copy lacked, or on one in a file with no dates.
- **4/3/19** is in March, unless more of the log's own dates need the month first than the day. The
  years 70 to 99 are in the last century.
- **Pastes add up** to one log while the dialog is open. A short one into the text box goes at the
  cursor, and any other at the end, on a new line. Remove clears them all, and a paste with the
  dialog closed starts afresh. Pastes and files aren't opened together: a paste is refused while
  files are chosen, and files set aside what was pasted until they're removed. The page says so.
- **A line that opens a log or changes its day,** such as "--- Day changed mar abr 02 2019", can have
  English or Spanish short names, whatever their capitals, their accents or a final dot. Earlier
  versions of this page didn't read the Spanish ones, and put the messages below on other days. **So
  corrections and marks that they made on such a log don't carry over,** and have to be made again.
- **Several files** are merged. A message with the same date, time and text in several is kept once,
  or as often as any one file has it, and the page says how many repeats it left out. The text
  includes the stamp and the name, but not spaces at its very end. Each file keeps its order, and
  where two disagree, the one that starts sooner wins, or else the first by name. Otherwise messages
  go by time, so one copy fills another's gaps.
- **Files with no dates aren't merged, nor are two copies in a pasted log.** Such a file follows
  the one before it by name. Any file takes its days from the one before, until its first date.
- **A stamp inside a message** is taken as typed or pasted if it lacks the date, the brackets or the
  dash that the message's has, and isn't in the log's usual style. But more than 20 in a row, or
  1,000 that lack the date, are the log going on in another style, as they are in a new file or
  session.
- **A message copied out of WhatsApp,** as in "[21:15, 4/3/2019] Ana: hola", is a message. But inside
  a message of a log that starts in another style, it's a quotation, unless there are more than 1,000
  in a row, or more than 20 that the log doesn't go on from.
- **A stamp with no year isn't read** as a message's. That's XChat's "Mar 04 21:15:02", and a phone's
  "[4/3 21:15]", which does count as a pasted line.
- **Where a line could be the log's or a member's, the log wins.** So these end the message that
  they're in: a line that's stamped just as the log's are, and in a log without dates on its stamps,
  one that's only a date, even "2.6.18". In such a log, a clock that's put back more than five minutes
  starts a new day.
- **A WhatsApp name** is all that stands between the stamp, with its dash, and the first colon that a
  space follows or that ends the line. It's shown as written. The line is a notice if that colon is
  in the middle of a sentence, which means after more than 64 characters, after the word "topic", or
  inside quotation marks or brackets that close at the line's end. A line with no such colon, or that
  starts with a `<nick>` or has a tab before the colon, is read as in any other log.
- **A WhatsApp stamp** has a date, and then a dash or square brackets round it all. In brackets with
  the year first, it also needs a comma after the date. If a stamp in brackets or with the year first
  has no comma, IRC may have written it. So there a line that begins with marks and a space, as
  "*** Topic is: cables" does, is IRC's, unless the name ends with a mark too, as "- Leo -" does.
- **Notices,** such as "Ana has joined", aren't messages. The page counts them before it opens a log.
  Those that look like speech, such as "* Ana Quit (Ping timeout)", are known from a list of what
  common programs write, mostly in English. Any others are read as messages.
- **A saved file** is UTF-8 with LF line ends and no byte order marks at the starts of lines, and has
  the conversation's date in its name.
- **The controls are in English.**

## The code

In site/src, `log` reads the text, `clues` finds quotations and makes guesses, `rules` decides and
measures, and `strip` works out the geometry. None of those has vars or views, which are in `state`
and `views`. To check it all, run `stet prove --thorough` and `stet test --thorough --scripts`.

It uses Stet's look, panes, gestures, combobox, dialogs, tabs, toasts, tooltips, uploads and icons.
It leaves out these parts:

- extra/zoomable scales one picture both ways, and the strip changes what it draws as it stretches.
- extra/data_table: there's no table. The lists are of whole messages, in time order.
- extra/undo restores a whole value, which would erase a correction that another tab has just made.
- widgets/menus: a line's marks are set in a dialog, since choosing an answer needs a search.
- widgets/shortcuts: apart from Escape, the only keys are the strip's own, while it has the focus.
