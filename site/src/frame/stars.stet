import ../prints/outlines { star }

pub view Stars(count: Int) {
  <svg class="stars" viewBox="-12 -12 72 23" role="img" aria-label="{count} of 3 stars">
    for i in 0..3 {
      <path d={star(5, 11.0, 5.2)} transform="translate({i * 24})" class.earned={i < count}/>
    }
  </svg>
}
