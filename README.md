# Untangle the Club Chat

Paste years of a busy chat room, and this page pulls it apart into conversations. It shows how long
each question waited for an answer, and lists the ones that nobody took up. There's no server, and
the log never leaves the computer.

It's written in Stet, whose pages are experimental. It has only been tried in Chromium.

## An open question

How should corrections travel between copies of a log that has times but no dates at all? Its days
are counted from its first line, so they only carry over to a copy that starts on the same day. In
any other they're set aside, unless it has the very same line at that time on the same day's number.

## Using it

- **Open a log** by pasting it or dropping its files. IRC logs, WhatsApp exports and any lines that
  begin with a time and a name will do, in Spanish or English. Until then it shows a made-up sample.
- **Zoom** from a band of activity to braided conversations, and then to lines. Use the buttons, a
  pinch, Ctrl with the wheel, or + and −. Drag, scroll or press the overview to move along.
- **Click a conversation** to hide the rest, see its waits, and save or copy it as text.
- **Click the link beside a line** to see why it's there, and to correct it.
- **Corrections** stay in the browser, as the log does. They can be saved to a file, which another
  member can add to their own copy of the log, even a longer one.

To run it, and to make one file that opens straight from a memory stick:

    stet run --watch
    stet release && python3 pack.py site/dist untangle.html

## The rules that it keeps

These are proved, for any log, guesses and corrections. A proof says nothing of a call that panics or
runs out of memory. The files are in site/src.

| Proved | In | Where the proof stops, and tests take over |
|-|-|-|
| Every message belongs to exactly one conversation, which is the one that it replies into. A message that replies to nothing starts one. | rules/threads | |
| A message can reply only to an earlier one. | rules/links, threads | |
| A message starts at each line with a stamp and a speaker, and only a line with a stamp, a session or a date can end it. Its text is those lines of the log, in order, and unchanged apart from line ends and byte order marks. Any other line that isn't blank is counted as left out. | log/reader, rules/archive | Decoding a file, recognizing those kinds of line, keeping notices out of messages, deciding whether stamps need dates, and taking the time, the name and the words from a message's text. |
| A saved conversation is that text for each of its messages, in the log's order, and nothing else. | rules/transcript | Handing it to the browser. |
| A quotation outranks any guess. If an earlier message has the words of a quoted line, or six or more in quotation marks, no guess is used. | rules/links, archive | Telling which parts of a message are quotations, and splitting text into words. |
| A quotation links to a message that has the quoted words, or the first three or more if the reply runs on. It's the latest such message, except that one with a quotation in it gives way to the words' author. | clues/searches, quotations, memory | Which of a message's words are its own, and the order in which a name, a time and a run-on are tried. |
| A member's correction outranks both. Each one reaches the message with its fingerprint and no other, with the parent that was chosen if that's above it. | rules/notebook, links | Keeping corrections in the browser, and Undo. |
| No two messages of a log share a fingerprint. A message keeps its own in a longer copy that gives it the same time and text, unless the added start has a message with that time. | rules/fingerprints | Matching them between copies that read 3/4/19 differently. |
| The file of corrections reads back with every one that's about this log, and no others. Writing one correction changes no other, and adding a file never overwrites your own. | rules/notebook | The counts that are shown when a file is added. The browser's JSON parser is trusted. |
| A message's answer is the first reply from someone else, to it or to what its author added under it. None is missed, and nobody answers themselves. | rules/waits | |
| Every question is in exactly one group of waits, which is the one that its label describes. The unanswered list has just those with no answer, and the median is that of the measured waits. | rules/questions, waits | Telling a question from a remark. |
| A conversation's figures list each reply from one person to another once, with the wait between their stamps. Its median and its longest wait are of just those. | rules/measures, waits | |

These are only tested too:

- the guesses from names, rare words and timing;
- that the page passes the open log to these rules, and draws and words what they return, which page
  tests compare with answers worked out by hand;
- the search, the strip and the controls.

Generated logs in ten forms are written out and read back, with LF and CR LF line ends. The
quotations that are found in generated chats are compared with those of a slow finder.
test/years_of_chat.py opens the packed page from disk with 150,000 messages, which takes a few seconds.

**Guesses can be wrong.** At least 98% of the sample's links stay within the right conversation, but
the sample and the guesser have one author. It hasn't been tried on a real club's log.

## Where the brief was silent

- **Earlier** means higher in the log, whatever the clock says. A reply that's dated before its
  question is an answer with no measured wait, and a stray date doesn't move its message.
- **A quotation** is a line that begins with `>`, or a line pasted from the log, or words in «», “”
  or "". It links to the latest message that said those words, or if nobody said them as their own,
  to the latest that has them at all. Quotation marks also go round titles and error messages, so
  fewer than six words in them reach back only a day, and fewer than three count only if they're a
  whole message.
- **A question** has a `?` or a `¿` of its own, outside quotations and web addresses.
- **A correction** moves one link, and the replies under it follow. If its parent isn't earlier in
  this copy of the log, the message starts a conversation.
- **4/3/19** is in March, unless another date in the log needs the month first.
- **Notices,** such as "Ana has joined", aren't messages. The page counts them before it opens a log.
  A line such as "5/3/19 10:30 at the club" is more of the message above if that one's stamp has
  brackets or a dash. Where stamps are bare too, it's taken for a notice.
- **A saved file** is UTF-8 with LF line ends and no byte order marks at the starts of lines, and has
  the conversation's date in its name.
- **The controls are in English.**

## The code

In site/src, `log` reads the text, `clues` finds quotations and makes guesses, `rules` decides and
measures, and `strip` works out the geometry. None of those has vars or views, which are in `state`
and `views`. To check it all, run `stet prove --thorough` and `stet test --thorough --scripts`.

It uses Stet's look, panes, gestures, combobox, dialogs, toasts, tooltips, uploads and icons. It
leaves out these parts:

- extra/zoomable scales one picture both ways, and the strip changes what it draws as it stretches.
- extra/data_table: there's no table. The lists are of whole messages, in time order.
- extra/undo restores a whole value, which would erase a correction that another tab has just made.
- widgets/shortcuts: apart from Escape, the only keys are the strip's own, while it has the focus.
