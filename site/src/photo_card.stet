// An item's photo, and the buttons that change it.
import browser
import calls
import icons { Icon }
import messages
import uploads
import ../../src/items { Item }
import ../../src/photos

table Say              | text: Literal? {
  photo_of(name: Text) | `A photo of {name}`
  add                  | `Add a photo`
  replace              | `Replace photo`
  remove               | `Remove photo`
  unreadable           | `That isn't a picture.`
}

Say is translated

pub view PhotoCard(item: Item, may_change: Bool) {
  live decision = calls.deciding_on(item)

  action send(file: File) {
    queue if running

    _ = await uploads.send(
      file,
      () => await Server.photos.set(item.id, await shrink(file)),
      group: item.id,
    )
  }

  // The photo's id is in the address so that a new one is fetched.
  if item.photo_id is some(photo_id) {
    <img src="/photos/{item.id}?photo={photo_id}" alt={say(:photo_of(item.description.name))}/>
  }
  if may_change {
    <div class="row">
      <uploads.FileButton
        accept="image/*"
        multiple={false}
        on.files={for file in value { send(file) }}
      >
        <Icon name={icons.camera}/>
        {say(if item.photo_id is none { :add } else { :replace })}
      </uploads.FileButton>
      if item.photo_id is not none {
        <button class="ghost" on.click={await Server.photos.remove(@decision.seen)}>
          {say(:remove)}
        </button>
      }
    </div>
    <uploads.UploadList group={item.id}/>
  }
}

const longest_side = 900

// Drawing it afresh saves the members' mobile data, and drops any record of where it was taken.
fn shrink(file: File) -> File {
  {
    bitmap = await window.create_image_bitmap(file)
    longest = max(longest_side, max(bitmap.width, bitmap.height))
    width = max(1, bitmap.width * longest_side / longest)
    height = max(1, bitmap.height * longest_side / longest)
    canvas = OffscreenCanvas(width, height)
    pen = canvas.get_context("2d") else panic("a new canvas has a 2D context")
    pen.fill_style = "white"  // A JPEG would make anything that's transparent black.
    pen.fill_rect(0, 0, width, height)
    pen.draw_image(bitmap, 0, 0, width, height)
    File(
      [await canvas.convert_to_blob(quality: 0.8, type: "image/jpeg")],
      "photo.jpg",
      type: "image/jpeg",
    )
  } catch _ {
    fail calls.invalid(say(:unreadable))
  }
}
