ul { margin: 0; padding: 0; list-style: none; --gap: .4rem }
li { margin: 0; font-size: .9rem }
li > span { display: flex }
.danger { font-weight: 700 }
