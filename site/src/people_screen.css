.person { display: flex; align-items: center; gap: 0.7rem }
.person small { display: block; font-weight: 400 }
