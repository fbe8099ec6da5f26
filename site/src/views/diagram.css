.diagram { flex: none; width: 5.625rem; height: 2rem; }
