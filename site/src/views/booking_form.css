.when { display: grid; grid-template-columns: repeat(auto-fit, minmax(min(10rem, 100%), 1fr)); gap: inherit; }
.muted, .alert { overflow-wrap: anywhere; }
