.editor { width: 42rem; }
form { max-width: none; }
footer { justify-content: end; }
.remove { margin-inline-end: auto; }
