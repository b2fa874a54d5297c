// A maker's own pieces.
import ../../../src/wishes
import ../artwork { PieceCard }
import ../layout { Shell }
import ../standing_words { for_maker, StandingBadge }
import ./envelope_list { UnsealedWarning }

view MyPiecesScreen() at "/my-pieces" in Shell {
  live pieces = await Server.wishes.mine()

  <title>"My pieces"</title>
  <hgroup>
    <h1>"My pieces"</h1>
    <p>"Open a piece to say who it's for. Only you can choose, and you can change your mind."</p>
  </hgroup>
  if @pieces.is_empty() {
    <p class="empty">"When your art therapist lists something you've made, it will be here."</p>
  }
  <ul class="gallery">
    for piece in @pieces {
      <PieceCard title={piece.details.title} picture={piece.picture} href="/my-pieces/{piece.id}">
        <p>{for_maker(piece.standing)}</p>
        for name in piece.unsealed { <UnsealedWarning name={name}/> }
        <StandingBadge standing={piece.standing}/>
      </PieceCard>
    }
  </ul>
}
