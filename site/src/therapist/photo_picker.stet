// Where a therapist adds a photo of a piece.
import browser
import calls
import icons { Icon }
import uploads
import ../../../share/picture { Picture }
import ../../../src/photos
import ../artwork { Artwork }

const longest_side = 1600.0

pub view PhotoPicker(picture: Picture) {
  live id = picture.piece_id
  live decision = calls.deciding_on(picture.photo_id)

  <uploads.DropZone class="stack" on.files={if value.first() is some(file) { send(file, @id) }}>
    <Artwork picture={picture}/>
    <div class="row">
      <uploads.FileButton
        accept="image/*"
        multiple={false}
        on.files={if value.first() is some(file) { send(file, @id) }}
      >
        <Icon name={icons.camera}/>
        if picture.photo_id is none { "Add a photo" } else { "Replace photo" }
      </uploads.FileButton>
      if picture.photo_id is not none {
        <button class="ghost" on.click={await Server.photos.remove(@id, @decision.seen)}>
          "Remove photo"
        </button>
      }
    </div>
    <uploads.UploadList group={@id}/>
  </uploads.DropZone>
}

action send(file: File, piece_id: Text) {
  overlap if running

  _ = await uploads.send(file, group: piece_id, () => {
    smaller = await redraw(file) catch _ {
      fail calls.invalid("That file couldn't be read as a picture.")
    }

    await Server.photos.set(piece_id, smaller)
  })
}

// Drawing a photo afresh makes it small enough for a phone, and leaves out where it was taken,
// which may be someone's home or ward.
fn redraw(file: File) -> File {
  bitmap = await window.create_image_bitmap(file)
  scale = min(1.0, longest_side / F64(max(bitmap.width, bitmap.height)))
  width = (F64(bitmap.width) * scale).to_int_clamped(1, 10_000)
  height = (F64(bitmap.height) * scale).to_int_clamped(1, 10_000)

  canvas = OffscreenCanvas(width, height)
  pen = canvas.get_context("2d") else panic("a new canvas has a 2D context")
  pen.fill_style = "white"  // A JPEG would turn anything transparent black.
  pen.fill_rect(0, 0, width, height)
  pen.draw_image(bitmap, 0, 0, width, height)
  jpeg = await canvas.convert_to_blob(type: "image/jpeg", quality: 0.88)
  File([jpeg], "photo.jpg")
}
