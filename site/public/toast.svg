<svg xmlns="http://www.w3.org/2000/svg" viewBox="-26 -54 52 52"><path d="M-17-6v-26q-8-14 7-17h20q15 3 7 17v26z" fill="#a85f22"/><path d="M-12-10v-23q-6-9 4-11h16q10 2 4 11v23z" fill="#f2b53d"/><path d="M-6-32l11-2l2 10l-11 2z" fill="#fff2a8"/></svg>
