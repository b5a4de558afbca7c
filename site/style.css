@import "stet/look";
@import "./layouts.css";

@palette { color: #1f3da8; gray: warm }

:root {
  --radius: 10px;
  --font-heading: Georgia, "Iowan Old Style", "DejaVu Serif", serif;
  --background: light-dark(#fbf0dc, #16122a);
  --card: light-dark(#fffaf0, #241e40);
  --popover: light-dark(#fffaf0, #241e40);
  --rule: light-dark(#e6d3b1, #403866);
  --track: light-dark(#e9dfcb, #0d0a1c);
  --offer: #ffb224;
  --gain: light-dark(#0b6e35, #7ddc9a);
  --loss: light-dark(#b3201f, #ff9d8c);
}

h1, h2 { margin: 0 }
main h2 { font-size: 1.05rem; font-family: var(--font-heading) }
