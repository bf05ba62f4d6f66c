/* Back returns to where the form was scrolled to, so this stays in view below the top bar. */
.lost-edit {
  position: sticky;
  z-index: 2;
  top: 4rem;
  max-height: 60dvh;
  overflow-y: auto;
  border: 1px solid var(--warning-mark);
}
ul { margin-block: .3rem .6rem }
