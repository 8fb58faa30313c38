@import "stet/look";
@import "./styles/frame.css";
@import "./styles/floor.css";
@import "./styles/workbench.css";
@import "./styles/trial.css";
@import "./styles/reports.css";

@palette { color: #0b7a75; gray: cool }

:root {
  --background: var(--card);
  --floor: light-dark(#f5f4ee, #151b1e);
  --floor-line: light-dark(#e3e1d6, #222b30);
  --steel: light-dark(#a9b4ba, #55646c);
  --deck: light-dark(#dbe2e5, #2e3a40);
  --lane: light-dark(#ffffff, #10161a);
  --housing: light-dark(#24363f, #344953);
  --chosen: light-dark(#1884e0, #5ab0f7);

  /* These four mean the same on the floor, in the timeline and in the tables. */
  --running: light-dark(#12917f, #35c4ae);
  --stopped: light-dark(#d13438, #e5484d);
  --blocked: light-dark(#e08a00, #f5a623);
  --starved: light-dark(#5b63d3, #8b92f8);
}
