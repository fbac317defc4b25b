.fields { align-items: end; display: flex; flex-wrap: wrap; gap: 0.6rem 1rem; }
label { flex: 1 1 10rem; max-width: 11rem; min-width: 0; }
.method { flex-basis: 16rem; max-width: none; }
input, select { min-width: 0; text-overflow: ellipsis; width: 100%; }
