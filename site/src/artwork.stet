// How a piece is pictured.
import icons { Icon }
import extra/zoomable { Zoomable }
import ../../share/picture { Medium, Picture }

// A piece's photo, cropped to fit. Until it has one, it gets a wash of color that's always the
// same.
pub view Artwork(picture: Picture) {
  live hue = picture.piece_id.bytes.sum(byte => Int(byte) * 37) % 360

  <div class="artwork" style.color="oklch(72% 0.1 {@hue})" aria-hidden="true">
    if picture.photo_id is some(photo_id) {
      <img src="/photos/{picture.piece_id}?v={photo_id}" alt="" loading="lazy"/>
    } else {
      <MediumIcon medium={picture.medium}/>
    }
  </div>
}

// The whole photo, to look at closely.
pub view CloseUp(picture: Picture, title: Str) {
  if picture.photo_id is some(photo_id) {
    <Zoomable label="Photo" class="close-up">
      <img src="/photos/{picture.piece_id}?v={photo_id}" alt={title}/>
    </Zoomable>
  } else {
    <Artwork picture={picture}/>
  }
}

view MediumIcon(medium: Medium) {
  match medium {
    :painting => <Icon name={icons.paintbrush}/>
    :drawing => <Icon name={icons.pencil}/>
    :print => <Icon name={icons.stamp}/>
    :collage => <Icon name={icons.scissors}/>
    :pottery => <Icon name={icons.amphora}/>
    :textile => <Icon name={icons.spool}/>
    :woodwork => <Icon name={icons.hammer}/>
    :other => <Icon name={icons.palette}/>
  }
}

// A piece in a gallery. Its children are a few words on where it stands.
pub view PieceCard(title: Str, picture: Picture, href: Href, children: view()) {
  <li class="piece-card">
    <Artwork picture={picture}/>
    <div>
      <h3><a href={href}>{title}</a></h3>
      children()
    </div>
  </li>
}
