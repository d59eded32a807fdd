# Untangle the Club Chat

Paste years of a busy chat room, and this page pulls it apart into conversations. It shows how long
each question waited for an answer, and lists the ones that nobody took up. There's no server, and
the log never leaves the computer.

It's written in Stet, whose pages are experimental. It has only been tried in Chromium.

## Using it

- **Open a log** by pasting it or dropping its files. IRC logs, WhatsApp exports and any lines that
  begin with a time and a name will do, in Spanish or English. Until then it shows a made-up sample.
- **Zoom** from a band of activity to braided conversations, and then to lines. Use the buttons, a
  pinch, Ctrl with the wheel, or + and −. Drag, scroll or press the overview to move along.
- **Click a conversation** to hide the rest, see its waits, and save or copy it as text.
- **Click the link beside a line** to see why it's there, and to correct it.
- **Corrections** stay in the browser, as the log does. They can be saved to a file, which another
  member can add to their own copy of the log, even a longer one.

To run it, and to make one file that opens straight from a memory stick:

    stet run --watch
    stet release && python3 pack.py site/dist untangle.html

## The rules that it keeps

These are proved, for any messages, guesses and corrections.

| Rule | In site/src/rules |
|-|-|
| Every message belongs to exactly one conversation, which is the one that it replies into. A message that replies to nothing starts one. | threads.stet |
| A message can reply only to an earlier one. | links.stet, threads.stet |
| A quotation that was found outranks any guess, and a member's correction outranks both. | links.stet, archive.stet |
| A saved conversation is the stored text of each of its messages, unchanged and in the log's order, and nothing else. | transcript.stet |
| A message's answer is the first reply from someone else, to it or to what its author added under it. None is missed, and nobody answers themselves. | waits.stet |
| The unanswered list has just the messages that were taken for questions and have no answer. | questions.stet |
| Writing one correction changes no other, and adding a file of them never overwrites your own. | notebook.stet |

The rest is only tested:

- reading a log, including that each message's stored text is the log's own lines;
- finding quotations, and telling a question from a remark;
- the guesses from names, rare words and timing;
- matching saved corrections to their messages, and keeping them in the browser;
- the figures, the drawing and the controls, which page tests compare with answers worked out by hand.

test/years_of_chat.py opens the packed page from disk with 150,000 messages, which takes a few seconds.

**Guesses can be wrong.** At least 98% of the sample's links stay within the right conversation, but
the sample and the guesser have one author. It hasn't been tried on a real club's log.

## Where the brief was silent

- **Earlier** means higher in the log, whatever the clock says. A reply that's dated before its
  question is an answer with no measured wait, and a stray date doesn't move its message.
- **A quotation** is a line that begins with `>`, or a line pasted from the log, or words in «», “”
  or "". It links to the latest message that said those words. Quotation marks also go round titles
  and error messages, so fewer than six words in them reach back only a day, and fewer than three
  count only if they're a whole message.
- **A question** has a `?` or a `¿` of its own, outside quotations and web addresses.
- **A correction** moves one link, and the replies under it follow. If its parent isn't earlier in
  this copy of the log, the message starts a conversation.
- **4/3/19** is in March, unless another date in the log needs the month first.
- **Notices,** such as "Ana has joined", aren't messages. The page counts them before it opens a log.
- **A saved file** is UTF-8 with LF line ends, and has the conversation's date in its name.
- **The controls are in English.**

## The code

In site/src, `log` reads the text, `clues` finds quotations and makes guesses, `rules` decides and
measures, and `strip` works out the geometry. None of those has vars or views, which are in `state`
and `views`. To check it all, run `stet prove --thorough` and `stet test --thorough --scripts`.

It uses Stet's look, panes, gestures, combobox, dialogs, toasts, tooltips, uploads and icons. It
leaves out these parts:

- extra/zoomable scales one picture both ways, and the strip changes what it draws as it stretches.
- extra/data_table: there's no table. The lists are of whole messages, in time order.
- extra/undo restores a whole value, which would erase a correction that another tab has just made.
- widgets/shortcuts: apart from Escape, the only keys are the strip's own, while it has the focus.
