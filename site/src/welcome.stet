// What a visitor sees: what the app is for, and the form to sign in.
import icons { Icon }
import ./sign_in { SignInForm }

pub view Welcome() {
  <main>
    <div class="about">
      <p class="name"><Icon name={icons.scale}/>"Meat Shares"</p>
      <p class="promise">"A fair share for every village."</p>
      <ul class="wide-only">
        <li><Icon name={icons.house}/>"Meat goes to the village with the least per household."</li>
        <li><Icon name={icons.star}/>"Prized cuts go round, one village at a time."</li>
        <li>
          <Icon name={icons.truck}/>"Each village says what arrived, and every member can see."
        </li>
      </ul>
      <Dunes/>
    </div>
    <div class="form"><SignInForm/></div>
  </main>
}

view Dunes() {
  <svg class="dunes" viewBox="0 0 600 160" preserveAspectRatio="xMidYMax slice" aria-hidden="true">
    <circle cx="440" cy="70" r="44" fill="#f5c451"/>
    <path d="M0 110 Q120 50 260 98 T600 84 V160 H0Z" fill="#d97a35"/>
    <path d="M0 140 Q180 150 330 116 T600 136 V160 H0Z" fill="#5c230c"/>
  </svg>
}
