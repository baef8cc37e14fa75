.preview {
  display: grid;
  grid-template-columns: repeat(auto-fill, minmax(min(45%, 14rem), 1fr));
  gap: 1rem;
  padding: 0;
  list-style: none;
}

.preview li { display: grid; align-content: start; margin: 0 }
.preview b { margin-top: 0.4rem }
.faults { display: block }
.faults ul { margin-block: 0.4rem 0 }
h2, .faults, .preview { overflow-wrap: anywhere }
form { max-width: 28rem }
form p { margin: 0 }
