.portrait { display: block; width: 100%; height: auto; border-radius: 8px }
.portrait :global(*) { animation: none !important }
