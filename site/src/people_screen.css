.person { display: flex; align-items: center; gap: 0.7rem; overflow-wrap: anywhere }
.person small { display: block; font-weight: 400 }
