.method { display: grid; gap: 0.5rem; max-width: 46rem }
dd code { overflow-wrap: anywhere }
