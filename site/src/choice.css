/* The label is a finger's size, and lies above a row's link. */
.tick { position: relative; z-index: 1; display: flex; flex: none; align-items: center; width: 2.25rem; height: 2.5rem; margin: -.625rem 0; cursor: pointer }
.tick input { margin: 0 0 0 .25rem }
