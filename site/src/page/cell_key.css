ul { display: flex; flex-wrap: wrap; justify-content: space-between; gap: 4px 8px; margin: 0; padding: 0; font-size: 12px; list-style: none; }
li { display: grid; justify-items: center; gap: 2px; margin: 0; }
.cells { display: flex; justify-content: center; }
svg { width: 22px; }

/* These follow the colors in picture/cells.stet. */
.wall { fill: #966636; }
.inside { fill: #42250e; }
.body { fill: none; stroke: #fffaf0; stroke-linecap: round; }
.glint { fill: #fff8; }
.pupa .inside { fill: #d2ae80; }
.pollen .inside { fill: #db3a30; }
.pollen + .pollen .inside { fill: #7060dc; }
.honey .inside { fill: #f5a010; }
.honey .wall { fill: #f6cf72; }
