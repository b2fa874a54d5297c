// What a visitor sees. Many arrive from an email, and have never heard of this site.
import icons { Icon }
import ../../share/picture { Picture }
import ./artwork { Artwork }
import ./layout { Brand }
import ./sign_in { SignInForm }

pub view Welcome() {
  <main class="welcome">
    <div class="stack roomy">
      <Brand/>
      <h1>"Made by hand, and meant for someone."</h1>
      <p class="lead">
        "People who make things in our art room choose who should have each piece, and when. We keep it safe until then."
      </p>
      <div class="shelf">
        <Artwork picture={Picture { piece_id: "bowl", medium: :pottery, photo_id: none }}/>
        <Artwork picture={Picture { piece_id: "view", medium: :painting, photo_id: none }}/>
        <Artwork picture={Picture { piece_id: "scarf", medium: :textile, photo_id: none }}/>
      </div>
      <p class="with-icon">
        <Icon name={icons.mail}/>
        <span>
          <strong>"Have we emailed you about a piece? "</strong>
          "Create an account with the address that we wrote to, and it will be there."
        </span>
      </p>
    </div>
    <SignInForm/>
  </main>
}
