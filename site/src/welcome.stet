// What a visitor sees.
import icons { Icon }
import ./sign_in { SignInForm }

pub view Welcome() {
  <main class="welcome">
    <div class="pitch">
      <Icon name={icons.life_buoy}/>
      <h1>"Papers for the Next Hitch"</h1>
      <p>
        "Know that your certificates last the whole trip, and which shore leave is your last chance to renew each one."
      </p>
      <svg
        class="sea"
        viewBox="0 0 600 190"
        preserveAspectRatio="xMidYMax slice"
        aria-hidden="true"
      >
        <path
          class="rig"
          d="M340 96h130v12H340zM358 108v60M452 108v60M358 112l94 48M452 112l-94 48M368 96l14-80 14 80M374 62h16M378 40h8M412 96V76h34v20M458 96V70l48-30v26M322 84h36M344 84v12"
        />
        <path class="wave" d="M0 150q37-14 75 0t75 0 75 0 75 0 75 0 75 0 75 0 75 0v40H0z"/>
        <path class="wave" d="M0 168q37 14 75 0t75 0 75 0 75 0 75 0 75 0 75 0 75 0v22H0z"/>
      </svg>
    </div>
    <SignInForm/>
  </main>
}
