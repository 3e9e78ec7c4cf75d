.segmented { display: flex }
.segmented button { flex: 1; height: auto; min-height: 2rem; white-space: normal }
.wall { display: grid; gap: 0.4rem }
.wall select { width: 100% }
