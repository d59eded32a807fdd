A: does anyone know why my {Pentium 4|Core 2 Duo|Athlon|Celeron} tower beeps {three|two|four|five} times and shows nothing?
B: $A: beeps like that are nearly always the RAM
A: I took the RAM out and put it back, same beeps
B: $A: rub the contacts with a pencil eraser, the salt air gets into everything
C: and try one RAM stick at a time, in the slot nearest the processor
A: the contacts were green! eraser did it, the tower boots
B: $A: put a bag of rice in the case, it keeps the contacts dry
A: $B: my mother counts the rice. but thank you

A: anyone built a {cantenna|biquad antenna|wok antenna}? I need to reach the park hotspot from {300|450|600} metres
B: $A: I made one from a {powdered milk|guava paste|cracker} tin, it holds two bars
A: $B: how long did you cut the copper probe?
B: 31 mm of copper for the probe, and measure it twice
C: $A: is there a clear line to the hotspot? one mango tree eats the whole signal
A: $C: just a water tank in the way
C: then raise the antenna over the tank on a broom handle
D: «31 mm of copper» that is for channel 6, a hair shorter for 11
A: antenna is up on the broom handle. three bars from my own roof!
B: $A: don't tell the neighbours or they will all move in

A: hi all, every folder on my {8|16|32} GB stick turned into a shortcut. are the files gone?
B: $A: not gone, only hidden. it's the shortcut virus again
B: run attrib -h -r -s /s /d *.* on the stick, then delete the .vbs
A: attrib brought them back, {my thesis|the wedding photos|the clinic's records} too
C: $A: now clean the PC that gave you the virus, or it's back by Friday
A: $C: that would be the one at {the faculty|my aunt's|the print shop}
C: make a folder called autorun.inf on the stick, then the virus can't write its own
A: an autorun folder, that's clever. done

A: who has this week's paquete? I only want the {documentaries|Linux folder|courses|magazines}
B: $A: I get the paquete on {Monday|Tuesday|Wednesday}, bring a drive
A: $B: is {60|120|200} GB free enough?
B: plenty. the copying takes an hour, so bring coffee too
C: $B: can I get the antivirus updates from the paquete as well?
B: $C: yes, same door, green gate, ring twice

A: anyone know how to stop {blackouts|power cuts|voltage dips} from corrupting my disk? third time this month
B: $A: a UPS, even a dead one. you swap its battery for a {motorbike|car|forklift} battery
A: $B: won't the UPS overheat charging a battery that big?
B: cut a hole and add a fan. mine has run {two|three} years like that
C: keep that battery by a window, it gives off hydrogen while charging
D: > won't the UPS overheat <- only above half load, so leave the monitor off it
A: $D: good to know, the monitor stays on the wall socket
C: and wait five minutes after the current returns, the first surge is what kills
A: $C: so that's what killed our fridge

A: hello, how do I install {Debian|Ubuntu|Nova} packages with no internet?
B: $A: the club has the whole repository on the blue drive
B: add deb file:/media/repo to sources.list and run apt update
A: apt says the repository isn't signed
C: $A: put [trusted=yes] after deb in sources.list
A: $C: that did it, installing {GIMP|Inkscape|LibreOffice} now
B: bring the blue drive back by Saturday, $A

A: does anybody know why the {Epson|Canon|HP} printer prints stripes?
B: $A: dry nozzles. how long was the printer sitting?
A: since {August|the hurricane|New Year}
B: stand the print head on a warm wet cloth overnight
C: distilled water for the nozzles, never alcohol, I learned that the expensive way
A: $C: would water from the air conditioner do?
C: $A: yes, through a coffee filter
A+600: the stripes are gone, the printer lives. thank you $B

A: folks, {StarCraft|Dota|Age of Empires|FIFA} tournament on {Saturday|Sunday}, who's in?
B: I'm in for the tournament, and I bring the switch
C: $A: me too, if there's current
D: $A: is there a prize?
A: $D: a {flan|mouse with both buttons|bottle of refresco} and eternal glory
D: eternal glory it is
B: we're short of extension cords for the tournament
C: $B: I have two cords, one only sparks a little
A: $C: bring the other one

A: anyone remember the colour order for crimping an RJ45?
B: $A: white-orange, orange, white-green, blue, white-blue, green, white-brown, brown
A: $B: the same at both ends?
B: same at both ends. no crimping tool? a flat screwdriver works, pin by pin
A: crimped, and the link light is on. {40|70|90} metres across the street
C: $A: leave a drip loop, or the rain follows the cable into your switch

A: hi, my Python says IndentationError on line {12|40|7} but it looks fine. any idea?
B: $A: tabs mixed with spaces, I'd bet my lunch
A: $B: how can I see the tabs?
B: in {Geany|Notepad++|gedit} turn on show whitespace
A: there it was, one tab. an hour for one tab
C: $A: welcome to Python. what are you writing?
A: $C: a script to track {the ration book|my uncle's bicitaxi fares|the domino league}
C: put the script on the club drive when it runs, I want it

A: anyone know why a {Toshiba|Dell|Acer|Lenovo} laptop would shut off after ten minutes?
B: $A: heat. when did the laptop last have its fan cleaned?
A: $B: it has a fan?
B: open it, you'll find a felt blanket on the heatsink
C: $A: and change the thermal paste. not toothpaste, whatever your cousin says
A: $C: my cousin did say toothpaste
D: I have half a syringe of thermal paste, come by after six
A: $D: you're a saint. the heatsink had a whole cat in it

A: hello, where can I get Wikipedia offline for {my daughter's school|the library|my grandfather}?
B: $A: Kiwix. the Spanish Wikipedia is one file, about 30 GB with pictures
A: the Kiwix file won't copy, says too large, but the stick is empty
C: $A: FAT32 stops at 4 GB a file. format the stick as exFAT
A: $C: will exFAT open on XP?
C: XP needs a small patch for exFAT, it's in the club's drivers folder
A: copied. Wikipedia in a shirt pocket, what a time to be alive

A: does anyone know if a clicking hard disk can be saved? it has {ten years of photos|all my music|the bakery's accounts}
B: $A: switch it off now. every click makes it worse
B: we image it once with ddrescue, and work only on the copy
A: $B: someone told me to put it in the freezer
C: «put it in the freezer» please don't, in this humidity it comes out wet inside
A: ok, no freezer. when can we run ddrescue?
B: $A: tonight if the current holds, it may take until morning
B+540: $A: ddrescue got {99.2|97|99.9}% of it
A: $B: I am crying. dinner is on me

A: hey everyone, the {Cerro|Playa|Vedado|Lawton} node is down, is it just me?
B: $A: down here too, no ping past the corner
C: $A: lightning hit near the node last night
A: $C: did it take the NanoStation?
C: only the PoE injector, it smells like a barbecue
B: I have a spare injector, who can climb?
D: $B: I'll climb, hold the ladder this time
C: node is back, ping is {4|7|12} ms. earth your masts, people
A: $C: gracias, all green here

A: anyone know why the BIOS forgets the date each morning? it's always {2002|2005|1999} here
B: $A: the coin battery on the motherboard, a CR2032
A: $B: and where does one find a CR2032?
C: the watch mender on {Monte|Galiano|Infanta} has CR2032s under the counter
A: $C: perfect, I'll go tomorrow. it was a good year though

A: hi, how do I make {Excel|Calc} add only the rows for one {customer|month|product}?
B: $A: SUMIF. first the column to test, then the value, then the column to add
A: SUMIF gives me zero
B: $A: then your numbers are stored as text. are they on the left of the cell?
A: they are! it was the decimal comma
C: $A: a pivot table would do them all at once, I can show you Thursday
A: $C: yes please, Thursday

A: good evening everyone, I'm new. I {fix phones|teach maths|study telecoms} in {Marianao|Regla|Guanabacoa}
B: welcome $A! we meet Thursdays, bring your own chair
C: $A: welcome. the rules are no politics and return the screwdrivers
A: $C: which rule gets broken more?
C: $A: count the screwdrivers and tell me

A: anyone know why my monitor flickers and goes black after {a second|five seconds}?
B: $A: swollen capacitors on its power board, look for domed tops
A: two capacitors are domed, {470|1000|680} uF
B: any dead power supply will have those. same value, same or higher voltage
C: $A: unplug it and wait first, the big capacitor bites
A: $C: too late, but thanks
D: > two capacitors are domed <- change them all while it's open, the rest are next
A: soldered all five. the monitor is steady as a rock

A: hello, what's the best way to send an app between phones with no data?
B: $A: Zapya, everyone on the bus has it
C: Zapya asks for every permission there is. F-Droid can swap apps over wifi too
A: $C: does F-Droid work on Android {4|4.4|5}?
C: an older build does, I'll leave the apk on the club drive
B: fine, but the bus will still use Zapya

A: does anyone know why my Nauta hour drains after I leave the park?
B: $A: you have to close the Nauta session, switching off wifi isn't enough
A: $B: the logout page never loads
C: save the logout link as a bookmark the moment you connect
B: and write your emails at home, then connect only to send
A: bookmark saved. that was {two|three} days' pay I fed to the pigeons

A: anyone tried an Arduino to {start the water pump|warn when the tank is full|log the blackouts}?
B: $A: yes, an Arduino Nano and a relay from a dead {microwave|washing machine|UPS}
A: $B: the Arduino resets whenever the relay clicks
B: you need a diode across the relay coil, stripe to positive
C: any 1N4007 diode will do, old phone chargers have four
A: found a diode in a Nokia charger. no more resets
D: $A: would you show it at the next meeting?
A: $D: if you don't mind that it lives in a butter tub
D: all the best machines do

A: hi, I forgot the Windows password on {my father's|the office|an old} computer. do I have to reinstall?
B: $A: no need. boot the rescue stick and clear the password with chntpw
A: it won't boot from the rescue stick
C: $A: press {F12|F9|F8} at the logo for the boot menu
A: in! the password hint was "password"
B: $A: of course it was

A: folks, coffee spilled in my keyboard, is it finished?
B: $A: with sugar?
A: $B: of course with sugar
B: then take the keyboard apart, rinse the membranes and dry them two days in the shade
C: $A: photograph the keys first or you'll be typing in Martian
A: $C: too late. where does the ñ go?
C: $A: right of the L

A: anyone know how two people can work on the same code with no server?
B: $A: git. keep a bare repository on a stick and both push to it
A: $B: so the stick is our GitHub?
B: yes, and it goes by bicycle
C: $A: git bundle is good too, one small file that fits in a Nauta email
A: $C: what happens when we both change the same line?
C: git marks the conflict and you argue about it, like anywhere else
A: first push done. {the timetable app|our thesis|the game} has a history now

A: hello, how do I shrink a video to fit on {a CD|a 2 GB stick|my phone}?
B: $A: ffmpeg -i in.mp4 -vf scale=-2:480 -crf 26 out.mp4
A: ffmpeg says {six|nine|four} hours remaining
B: $A: add -preset veryfast, it comes out a little bigger
A: veryfast it is. the {quinceañera|graduation|baseball final} fits now

A: does anyone know why a new {64|128|256} GB stick loses everything past the first few files?
B: $A: if it came from the street it's a fake, a small chip that lies about its size
C: $A: test it with h2testw, it shows the real size
A: h2testw says {3.7|7.4|1.9} GB real
B: make a partition just under the real size and it's safe to use
A: $B: the most expensive keyring in Havana

A: notice for everyone: {Thursday's|Saturday's} workshop is {soldering|HTML for beginners|Linux from zero|backups}, at seven
B: $A: can I bring my nephew to the workshop? he's eleven
A: $B: of course, the eleven year olds end up teaching it
C: $A: is the workshop upstairs again?
A: $C: downstairs, the roof leaks
C: $A: good, so do my knees

A: anyone know how to get channels on the {Haier|Konka|Soyea} decoder box? it finds none
B: $A: point the aerial at {Televilla|the Habana Libre} and scan UHF by hand
A: channel 38 shows up but it freezes
C: $A: freezing is usually the coax, check for a strand touching the centre pin
A: one hair of coax, you were right. grandmother has her novela back

A: hi all, which Linux for a machine with {512 MB|1 GB|256 MB}?
B: $A: antiX, it flies on anything
C: $A: Debian with LXDE, and you get the whole repository
B: LXDE is fine until you open a browser
D: $A: what is the machine for?
A: $D: {typing theses for money|my mother's recipes|teaching the kids on my block}
D: then antiX and AbiWord, and never look back
C: > Debian with LXDE <- I still say this, but I'm outvoted
A: antiX boots in {40|35|50} seconds, I'm sold

A: anyone have a trick for a phone that only charges at an angle?
B: $A: pocket fluff in the port. use a toothpick, nothing metal
A: the toothpick pulled out enough for a sweater. it charges

A: hello everyone, what is the right way to keep backups with only two drives?
B: $A: one at home and one at a relative's, and swap them each month
C: $A: rsync copies only what changed, so backups take minutes
A: $C: is there rsync for Windows?
C: robocopy does the same, it's already there
D: «one at home and one at a relative's» and upstairs. mine swam in the last flood
A: $D: noted, my sister is on a fourth floor

A: does anyone know how to replace the cells in a laptop battery?
B: $A: they're 18650 cells, but the controller locks if it ever loses power
A: $B: so it can't be done?
B: it can, you wire the new cells in parallel before cutting the old ones
C: never solder straight onto lithium cells, they can catch fire. use ones with tabs
A: $C: I think I'll bring it to the club
C: $A: wise. we have a bucket of sand

A: anyone else without current in {Centro Habana|Alamar|Diez de Octubre}?
B: $A: since four. I'm on the battery and a candle
C: $A: they say a transformer blew
B: that transformer blows more than a trumpet player
A: current is back! unplug your things before the next one

A: hi, my web page shows Ã± instead of ñ, what did I break?
B: $A: nothing, add <meta charset="utf-8"> at the top
A: charset added, still wrong
C: $A: then save the file itself as UTF-8, Notepad doesn't by default
A: that was it. the {paladar's menu|casa's price list|club's page} says piña at last

A: folks, {Industriales|Matanzas|Granma} just went ahead in the eighth
B: $A: no spoilers, I'm watching the eighth on a delay
C: $A: who's pitching?
A: $C: nobody, apparently

A: anyone know how to make {MySQL|SQLite|Postgres} search faster? {80|200|50} thousand rows takes a minute
B: $A: is there an index on the column you search?
A: $B: what's an index?
B: CREATE INDEX, like the one at the back of a book
A: from a minute to nothing. I thought I needed a new computer
C: $A: an index is the cheapest upgrade on the island

A: does anyone have the sound driver for [an ASRock G41|a Biostar H61|an Intel D945|a Foxconn G31|an ECS 945]?
B+35: $A: that driver is in DriverPack on the club drive, under Realtek
A: $B: found it, thanks

A: anyone know a way to [read|convert|print] [a DjVu book|old WordPerfect files|a CorelDRAW 9 file|an EPUB]?
B+190: $A: sorry, only just saw this. bring it Thursday, I have a converter
A: $B: will do

A: hello, can anyone lend me [a multimeter|a soldering iron|a SATA to USB adapter|a long ladder|a crimping tool] until [Friday|Monday|the weekend]?
B+14: $A: take mine, but it comes back or I come for it

A: does anybody have a manual for [a Mikrotik hAP|a TP-Link 841|an LX-300|a Soviet C1-94 oscilloscope|a Panda television]?
A: even a photo of the manual would help
B+720: $A: I have that manual on paper, come and copy it

A: does anyone have a spare [IDE cable|VGA cable|19 V charger|DDR2 module|PS/2 mouse|AGP card|floppy drive|laptop hinge|60 mm fan] to [sell|trade|lend me]?

A: anyone know how to get [a Genius scanner|a Huawei modem|a Broadcom wifi card|a drawing tablet|a barcode reader|a Braille display] going under [Nova|Debian 9|Windows 10|Ubuntu 16.04]?

A: has anybody here tried [Blender|Godot|KiCad|FreeCAD|Rust|Scratch|LaTeX|QGIS] on [an Atom netbook|a school computer|32 bits|a Raspberry Pi]?
A: I'd be glad of any tips at all

A: hello, is there someone in [Cienfuegos|Holguín|Pinar del Río|Santa Clara|Camagüey|Bayamo] who repairs [projectors|tablets|plotters|inverters|hearing aids]?

A: anyone know what [error 0x7B|a blinking orange light|code 43|a kernel panic|a smell of fish] means on [a Haier laptop|a cash register|the library's server|a Dell Optiplex]?
