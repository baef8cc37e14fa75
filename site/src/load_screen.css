.preview {
  display: grid;
  grid-template-columns: repeat(auto-fill, minmax(min(45%, 14rem), 1fr));
  gap: 1rem;
  padding: 0;
  list-style: none;
}

.preview li { display: grid; align-content: start; margin: 0 }
.preview b { margin-top: 0.4rem }
.faults { display: block }
h2 { overflow-wrap: anywhere }
.faults ul { margin-block: 0.4rem 0 }
form { max-width: 28rem; margin-top: 1rem }
form p { margin: 0 }
