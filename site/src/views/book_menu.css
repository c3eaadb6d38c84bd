.book-actions { display: grid; }
.book-actions :global(button) { justify-content: start; }
