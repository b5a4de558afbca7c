/* If there isn't room for both, it gives way before the plan does. */
.commentary {
  flex-shrink: 1000;
  min-height: 1lh;
  margin: 0.5rem 0 0.35rem;
  overflow-y: auto;
  font-size: 1rem;
  text-align: center;
  text-wrap: balance;
  scrollbar-width: thin;
}

/* On a phone, it always has the lines that the news of three sales needs. --news-height in
   ../app.css allows for them. */
@variant phone {
  .commentary { height: 4lh; margin-bottom: 0; font-size: 0.85rem; line-height: 1.25 }
}

@variant broad-upright {
  .commentary { height: 3lh }
}

@variant short-upright {
  .commentary { order: var(--news-order) }
}
