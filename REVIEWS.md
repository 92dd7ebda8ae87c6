# Reviews

Each review is as it was written. Since then, bugs 1 to 3 of the first and bugs 1, 2 and 4 of the
second have been fixed, and the second side's charcoal goes by what shows too. The owner has left
all the rest as it is, and README.md gives the other two bugs as limits.

## 2027-01-08, after the knock (d07ca7c)

I played the built page in headless Chromium, on a software GPU at 15 frames a second, with a mouse,
the keys, and two fingers in three windows. I tried knocks during and after a stroke, double clicks,
strokes over the panels, the ring under reduced motion, a lost GPU and a damaged best score. In
3,200 random actions the figures always added up to 120.0 ml, stood still behind the help, and
nothing panicked. By `stet eval`, I made about 150 crepes with other hands and flames, two of them
with a knock in every step, and ran the cooks on low and high. I found no batter made or lost, and
no fault in the dab itself. Nothing was tried on a real phone or a real GPU.

### Bugs, worst first

Each begins on a fresh page of 960 by 600, on medium.

1. **A side that's two fifths black gets a good mark, and no word about charcoal.**
   - Input: pour in the middle. Rake one turn in five seconds, from 0.1 to 0.4 of the way to the
     rim, and lift. Flip when told to, about 40 seconds later, and serve when told to.
   - Right: a remark that the first side is charcoal. README.md says that a side that's over a
     quarter burnt is called charcoal, and that charcoal is mentioned before any other fault.
   - Seen: the whole middle of the crepe is black, yet "First side" is 85, and the remark is "Thick
     and thin. Start in the middle, and don't slow down." Given straight to the rules, that hand
     burns 42% of the side's cells, which hold 18% of the batter. On low it burns 34% of them, and
     "First side" is 95.
   - Likewise, in the rules: on high, rake two turns in two seconds out to 0.75, and flip four
     seconds after being told to. 12% of the side is burnt, and the remark at the flip is "A good
     crepe", though one that's over a tenth burnt is never to be praised.
2. **After a big spill, the advice says to keep raking while the rake tears the crepe.**
   - Input: pour 0.85 of the way to the right rim, and rake four turns in four seconds, from the
     middle to the rim, which spills 54 ml. Lift for four seconds, and rake four more turns, to 0.9.
   - Right: "It's setting. The rake will tear the dull patches.", as the same hand is told before
     its second stroke when it has poured in the middle. A spill is to cost only the batter.
   - Seen: the advice is "Drag round and round, from the middle outward." throughout, and that
     stroke tears off 16 ml. It goes from there straight to "Flip it!", with no warning and no
     "Hands off". With 36 ml spilled, the warning came only after 15 ml had been torn off.
3. **With the keyboard, a ladle that's begun by N is held where the last stroke ended.**
   - Input: Tab to the griddle, and hold Space until the ladle is empty. Keep it down, and hold
     Right and Up for 3.2 seconds. Let go of all three, press N, and hold Space.
   - Right: the ladle pours in the middle, as it does for the next ladle after a flip.
   - Seen: after three seconds of Space, 120.0 ml is still in the ladle. It stays in its bowl, and
     nothing shows where the hand is. After a stroke of 2.6 seconds it pours beside the rim
     instead, and 30.6 ml goes over the edge.
4. **A tap of Space that's over within one frame is lost, so the dab lands somewhere else.** It
   takes a slow machine, or a keyboard that sends a press and its release together.
   - Input: pour with Space, rake with Right and Up for 0.8 seconds, and let go of Space and Right.
     Hold Up for 1.7 seconds more, to reach bare iron. Tap Space between two frames, and press K.
   - Right: the dab lands where the tap was, as the ticket asks. It does if Space is down for one
     frame, or after a finger's tap of no length.
   - Seen: the bare spot stays bare, and the 2 ml goes into the crepe, where the stroke ended.

### For the owner to decide

- **Should a knock drop torn scraps?** The ticket says that the batter on the rake drops, and
  README.md keeps the scraps on it. After a late stroke, K took "On the rake" from 39.7 to 37.7 ml,
  and then did nothing more. Two short strokes on medium can leave 0.1 ml that won't come off.
- **Should a press on the griddle wait for the verdict, as the main button does?** Serve, and click
  the picture within 1.2 seconds. The next ladle begins before the verdict has faded in, and there's
  no way to see it afterward.
- **Should the rake's figure reach over its neighbors?** With a touch screen, at 568 by 320 and 1280
  by 800, the numbers of "On the griddle" and "Over the edge" lie inside the area that knocks.
- **Should keys count while the GPU is gone?** F, pressed under "This page needs WebGPU.", flipped
  the crepe when the picture came back seconds later, and splashed 54 ml. A click is forgotten then.
- **Should the advice to flip end sooner?** For a good spiral on medium, it still says "It smells
  ready. Flip it!" for about two seconds after the judge would call the first side dark.

## 2027-01-09, a second look at the same code (7c8c3fd)

I looked where the first review hadn't. In headless Chromium, on a software GPU, I tried crepes that
land on other crepes, 513 window sizes, the focus, 30 to 144 frames a second, a window that's turned
during a stroke, two mouse buttons, blocked and full storage, and forced colors. I measured the sound
that the browser really makes, and the memory over 18 minutes of cooks, and both were right. On the
rules, I made 900 crepes with random hands of up to five strokes, on all three flames. Nothing
panicked, the figures always added up, and every crepe that waited was told to flip and to serve.
Nothing was tried on a real phone or a real GPU. The four bugs above are still open.

### Bugs, worst first

Each begins on a fresh page of 960 by 600, on medium, with the ladle poured in the middle. Each
stroke is a spiral that starts 0.1 of the way to the rim, 0.3 seconds after the last one.

1. **With no spill at all, the advice says to keep raking while the rake tears the crepe.** So bug 2
   above isn't only about spills, and a player who does as they're told can meet it.
   - Input: rake four turns in five seconds, halfway to the rim. The advice is still to drag, so do
     the same again.
   - Right: "It's setting. The rake will tear the dull patches.", before the rake does. A hand that
     goes three quarters of the way is told so with almost nothing torn.
   - Seen: "Drag round and round, from the middle outward." throughout, while "On the rake" goes
     from 3.0 to 23.1 ml. The warning comes 1.6 seconds after the stroke is over. In the rules, one
     hand with no spill had torn off 52 ml and was still told to drag.
2. **A crepe whose middle is torn out is called a pancake, and the player is told to sweep wider.**
   - Input: rake seven turns in six seconds to 0.5 of the way, five in two seconds to the rim, and
     five in two seconds to 0.7. Flip and serve when told to.
   - Right: "Torn. Once a patch turns dull, leave it alone." The plate shows a ring that's about
     30 cm across, and the rake has 31 ml on it. More raking is what ruined it.
   - Seen: "24 cm across", and "That's a pancake. Sweep it out much wider." Nothing mentions the
     tear. Of the 900 crepes, 11 were called pancakes after being measured at 27 cm or more.
3. **In a wide window of under 530 pixels, buttons lie outside it, and the griddle can be tiny.**
   A phone's split screen can be that size. None of the sixteen tested windows is.
   - Input: open the page at 412 by 320, with a touch screen. No ladle is needed.
   - Right: every button can be pressed, and a 35 cm crepe is half as wide as the window's shorter
     side, as README.md says.
   - Seen: the buttons for the heat, the sizzle and the help are wholly off the right edge, and the
     cooks' nearly so. A swipe doesn't bring them in. The iron is about 64 pixels across, so that
     crepe is under a fifth of the shorter side. At 480 by 320, the help is still out of reach.
4. **With the keyboard, the main button flips, and then can't be pressed again to serve.**
   - Input: rake four turns in five seconds to 0.75. Tab to "Flip", and press Enter when told to.
     At "It's ready. Serve it!", press Enter again.
   - Right: the crepe is served, since it's the same button and the player hasn't left it.
   - Seen: nothing has the focus, so Enter and Space do nothing while the crepe cooks on. Tab goes
     to "Start with a new ladle", and Enter there throws the crepe away. F does still serve.

### For the owner to decide

- **Should the crepe that's being judged stand out from the pile?** Let Madame Soizic serve, and then
  rake four turns in five seconds to 0.75, twice. That tears off 25 ml and scores 23, with Roundness
  0. On a bare plate the holes are plain. On her crepe they fill with the same gold, and it looks
  like a whole, round crepe that has been marked unfairly.
- **Should the advice say to flip a crepe that will splash?** On high, pour and don't rake. Flipping
  when told to sends 34 ml over the edge, and waiting for the button to fill still sends 28 ml. The
  help says only that flipping sooner may splash. One slow, small spiral on high lost 12 ml that way.
- **Is the second side's charcoal to go by what shows, too?** It has the gap of the first review's
  bug 1. In the rules, on high, pour 0.7 of the way to the right rim, wait three seconds, and rake two
  turns in three seconds to 0.9. Flipped and served when told to, 40% of the second side is burnt,
  its mark is 86, and the remark is "That's a pancake".
- **Should the main button show its progress under forced colors?** It's then plain white, with no
  fill and no ring or pulse, though the help says to flip "when the button has filled with gold".
- **Should a best score that can't be saved be passed over in silence?** With storage blocked, at 375
  by 667, "Your changes couldn't be saved on this device." lies over the buttons until it's dismissed.
