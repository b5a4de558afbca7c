import ../rules/strip { print_count }

const pennants = 64

// A string of offcuts from the day's prints, along the top of the page.
pub view Bunting() {
  <svg viewBox="0 0 {pennants * 100} 50" preserveAspectRatio="xMidYMin slice" aria-hidden="true">
    for i in 0..pennants {
      <path d="M{i * 100} 0h100l-50 50Z" fill="url(#face-{i % print_count})"/>
    }
  </svg>
}
