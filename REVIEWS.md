# Reviews

## 2027-01-08, after the knock (d07ca7c)

I played the built page in headless Chromium, on a software GPU at 15 frames a second, with a mouse,
the keys, and two fingers in three windows. I tried knocks during and after a stroke, double clicks,
strokes over the panels, the ring under reduced motion, a lost GPU and a damaged best score. In
3,200 random actions the figures always added up to 120.0 ml, stood still behind the help, and
nothing panicked. By `stet eval`, I made about 150 crepes with other hands and flames, two of them
with a knock in every step, and ran the cooks on low and high. I found no batter made or lost, and
no fault in the dab itself. Nothing was tried on a real phone or a real GPU.

### Bugs, worst first

Each begins on a fresh page of 960 by 600, on medium.

1. **A side that's two fifths black gets a good mark, and no word about charcoal.**
   - Input: pour in the middle. Rake one turn in five seconds, from 0.1 to 0.4 of the way to the
     rim, and lift. Flip when told to, about 40 seconds later, and serve when told to.
   - Right: a remark that the first side is charcoal. README.md says that a side that's over a
     quarter burnt is called charcoal, and that charcoal is mentioned before any other fault.
   - Seen: the whole middle of the crepe is black, yet "First side" is 85, and the remark is "Thick
     and thin. Start in the middle, and don't slow down." Given straight to the rules, that hand
     burns 42% of the side's cells, which hold 18% of the batter. On low it burns 34% of them, and
     "First side" is 95.
   - Likewise, in the rules: on high, rake two turns in two seconds out to 0.75, and flip four
     seconds after being told to. 12% of the side is burnt, and the remark at the flip is "A good
     crepe", though one that's over a tenth burnt is never to be praised.
2. **After a big spill, the advice says to keep raking while the rake tears the crepe.**
   - Input: pour 0.85 of the way to the right rim, and rake four turns in four seconds, from the
     middle to the rim, which spills 54 ml. Lift for four seconds, and rake four more turns, to 0.9.
   - Right: "It's setting. The rake will tear the dull patches.", as the same hand is told before
     its second stroke when it has poured in the middle. A spill is to cost only the batter.
   - Seen: the advice is "Drag round and round, from the middle outward." throughout, and that
     stroke tears off 16 ml. It goes from there straight to "Flip it!", with no warning and no
     "Hands off". With 36 ml spilled, the warning came only after 15 ml had been torn off.
3. **With the keyboard, a ladle that's begun by N is held where the last stroke ended.**
   - Input: Tab to the griddle, and hold Space until the ladle is empty. Keep it down, and hold
     Right and Up for 3.2 seconds. Let go of all three, press N, and hold Space.
   - Right: the ladle pours in the middle, as it does for the next ladle after a flip.
   - Seen: after three seconds of Space, 120.0 ml is still in the ladle. It stays in its bowl, and
     nothing shows where the hand is. After a stroke of 2.6 seconds it pours beside the rim
     instead, and 30.6 ml goes over the edge.
4. **A tap of Space that's over within one frame is lost, so the dab lands somewhere else.** It
   takes a slow machine, or a keyboard that sends a press and its release together.
   - Input: pour with Space, rake with Right and Up for 0.8 seconds, and let go of Space and Right.
     Hold Up for 1.7 seconds more, to reach bare iron. Tap Space between two frames, and press K.
   - Right: the dab lands where the tap was, as the ticket asks. It does if Space is down for one
     frame, or after a finger's tap of no length.
   - Seen: the bare spot stays bare, and the 2 ml goes into the crepe, where the stroke ended.

### For the owner to decide

- **Should a knock drop torn scraps?** The ticket says that the batter on the rake drops, and
  README.md keeps the scraps on it. After a late stroke, K took "On the rake" from 39.7 to 37.7 ml,
  and then did nothing more. Two short strokes on medium can leave 0.1 ml that won't come off.
- **Should a press on the griddle wait for the verdict, as the main button does?** Serve, and click
  the picture within 1.2 seconds. The next ladle begins before the verdict has faded in, and there's
  no way to see it afterward.
- **Should the rake's figure reach over its neighbors?** With a touch screen, at 568 by 320 and 1280
  by 800, the numbers of "On the griddle" and "Over the edge" lie inside the area that knocks.
- **Should keys count while the GPU is gone?** F, pressed under "This page needs WebGPU.", flipped
  the crepe when the picture came back seconds later, and splashed 54 ml. A click is forgotten then.
- **Should the advice to flip end sooner?** For a good spiral on medium, it still says "It smells
  ready. Flip it!" for about two seconds after the judge would call the first side dark.
