.swatch {
  display: inline-block;
  flex: none;
  width: var(--swatch-size, 1.25rem);
  aspect-ratio: 1;
  border-radius: 28%;
  box-shadow: inset 0 0 0 1px #0003;
  print-color-adjust: exact;
}

[data-surface=chrome] { background: linear-gradient(135deg, #8794a1, #fff 35%, #56626e 52%, #dfe7ee 70%, #94a1ad) }
[data-surface=steel] { background: repeating-linear-gradient(#fff3 0 1px, #0001 1px 2px), linear-gradient(90deg, #8e979e, #d5dade 55%, #8e979e) }
[data-surface=brass] { background: linear-gradient(135deg, #96701c, #f9e39a 40%, #b4861f 60%, #e5c15c) }
[data-surface=aluminum] { background: repeating-linear-gradient(90deg, #e3e7ea 0 16%, #b4bcc3 16% 25%) }
[data-surface=glass] { background: linear-gradient(125deg, #0000 28%, #fffd 29% 42%, #0000 43% 50%, #fffd 51% 55%, #0000 56%), #aadcf0 }
[data-surface=screen] { background: linear-gradient(125deg, #3b4c6b 45%, #1a2338 46%) }
[data-surface=porcelain] { background: radial-gradient(circle at 35% 30%, #fff 25%, #d5e0e8) }
[data-surface=tile] { background: repeating-conic-gradient(#4aa3c7 0 25%, #eef7fa 0 50%) 0 0 / 50% 50% }
[data-surface=grout] { background: linear-gradient(#0000 42%, #7d766b 0 58%, #0000 0), linear-gradient(90deg, #0000 42%, #7d766b 0 58%, #0000 0), #f1ede4 }
[data-surface=wood] { background: repeating-linear-gradient(97deg, #a8692f 0 9%, #8a5022 11% 13%, #bb7d41 16% 27%) }
[data-surface=laminate] { background: repeating-linear-gradient(#e8d5b0 0 22%, #cdb382 22% 25%) }
[data-surface=acrylic] { background: linear-gradient(135deg, #d9f7f0, #fff 40%, #a5dfe0 60%, #dcd3f7) }
[data-surface=vinyl] { background: repeating-conic-gradient(from 45deg, #7d8fa0 0 25%, #c2ccd6 0 50%) 0 0 / 50% 50% }
[data-surface=linoleum] { background: repeating-radial-gradient(ellipse at 0 130%, #6f9f6a 0 9%, #8fb885 13% 17%) }
[data-surface=rubber] { background: radial-gradient(#62686d 38%, #0000 42%) 0 0 / 33.3% 33.3%, #2c3033 }
[data-surface=paint] { background: linear-gradient(#f6e2b8 58%, #fff 0 68%, #d98e73 0) }
[data-surface=carpet] { background: radial-gradient(#c05563 30%, #0000 60%) 0 0 / 4px 4px, #842c3d }
[data-surface=upholstery] { background: repeating-linear-gradient(45deg, #fff3 0 2px, #0000 2px 5px), repeating-linear-gradient(-45deg, #0002 0 2px, #0000 2px 5px), #4d6fb3 }
[data-surface=leather] { background: radial-gradient(#2d160b 6%, #5c3018 12%, #8a4f2a 55%, #5c3018) }

[data-surface=marble] {
  background:
    linear-gradient(118deg, #0000 38%, #7d828c99 41%, #0000 45%),
    linear-gradient(152deg, #0000 58%, #9aa0aa99 60%, #0000 64%),
    linear-gradient(70deg, #0000 68%, #b5a88f88 70%, #0000 73%),
    #f6f4f0;
}

[data-surface=granite] {
  background:
    radial-gradient(#e5d8d2 18%, #0000 24%) 0 0 / 7px 9px,
    radial-gradient(#17181a 24%, #0000 30%) 2px 3px / 5px 6px,
    #686568;
}

[data-surface=terrazzo] {
  background:
    radial-gradient(ellipse 14% 10% at 28% 26%, #d0704f 95%, #0000),
    radial-gradient(ellipse 9% 14% at 72% 36%, #3f6f68 95%, #0000),
    radial-gradient(ellipse 10% 8% at 24% 68%, #555 95%, #0000),
    radial-gradient(ellipse 15% 10% at 64% 76%, #dba94a 95%, #0000),
    radial-gradient(ellipse 5% 5% at 47% 50%, #999 95%, #0000),
    #efe6da;
}
