// What a visitor sees above the sign-in form.

// The Big Dipper, from the end of its handle and round its bowl.
const dipper = [(20, 62), (78, 26), (122, 34), (178, 46), (200, 92), (274, 84), (288, 26)]

pub view Welcome() {
  <div class="intro">
    <svg viewBox="0 0 308 110" aria-hidden="true">
      <path d="M20 62 78 26 122 34 178 46 200 92 274 84 288 26 178 46"/>
      for i, point in dipper key i { <circle cx={point.0} cy={point.1} r="4"/> }
    </svg>
    <h1>"Pass the Sky Along"</h1>
    <p class="muted">
      "Learn to find a star from another guest, and show someone else before you go."
    </p>
  </div>
}
