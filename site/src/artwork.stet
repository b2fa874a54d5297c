// How a piece is pictured.
import icons { Icon }
import ../../share/medium { Medium }

// A wash of color that's always the same for one piece, under a sign for its kind of work.
pub view Artwork(id: Str, medium: Medium) {
  live hue = id.bytes.sum(byte => Int(byte) * 37) % 360

  <div class="artwork" style.color="oklch(72% 0.1 {@hue})" aria-hidden="true">
    match medium {
      :painting => <Icon name={icons.paintbrush}/>
      :drawing => <Icon name={icons.pencil}/>
      :print => <Icon name={icons.stamp}/>
      :collage => <Icon name={icons.scissors}/>
      :pottery => <Icon name={icons.amphora}/>
      :textile => <Icon name={icons.spool}/>
      :woodwork => <Icon name={icons.hammer}/>
      :other => <Icon name={icons.palette}/>
    }
  </div>
}

// A piece in a gallery. Its children are a few words on where it stands.
pub view PieceCard(id: Str, title: Str, medium: Medium, href: Href, children: view()) {
  <li class="piece-card">
    <Artwork id={id} medium={medium}/>
    <div>
      <h3><a href={href}>{title}</a></h3>
      children()
    </div>
  </li>
}
