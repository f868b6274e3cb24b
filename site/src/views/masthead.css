header { display: flex; flex-wrap: wrap; align-items: center; gap: 8px 10px }
hgroup { flex: 1 1 16rem; min-width: 0; overflow-wrap: anywhere }
h1 { margin: 0; font-size: 1.05rem; line-height: 1.2 }
