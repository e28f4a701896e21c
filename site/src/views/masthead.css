.masthead {
  display: flex; flex-wrap: wrap; align-items: center; justify-content: space-between; gap: 10px 24px;
  padding: 10px max(20px, 50% - 760px);
  background: #16284a; color: #f6f1e4;
}
h1 { margin: 0; font-size: 26px }
p { margin: 0; color: #b9c6df; font-size: 13px }
.segmented { background: #0e1b34 }
.segmented button { color: #cdd7ea }
.segmented button[aria-pressed="true"] { background: #f6f1e4; color: #16284a }
input, .row > button { background: #0e1b34 }

/* The quakes' names wrap before they would run off a phone. */
.row, .segmented { max-width: 100% }
@media (max-width: 600px) {
  .masthead { padding-inline: 8px }
  .segmented button { flex: auto; height: auto; padding-inline: 8px; white-space: normal }
}
