import codec
import test_tabs { becomes_true, css }
import server/scenarios { anonymous }
import ./cooperative { cooperative }
import ./items { add_item }
import ./main { play }
import ./people { sorter }
import ./lookup

with scenarios

// A PNG that's 1,800 pixels wide, with a note in it that says "Rua Azul".
const png_in_base64 = "iVBORw0KGgoAAAANSUhEUgAABwgAAAACAQAAAABk1LXDAAAADnRFWHRQbGFjZQBSdWEgQXp1"
  + "bAKs0B8AAAAQSURBVHjaY/g/3AHDsPchAM+lwE6s2BZ8AAAAAElFTkSuQmCC"

fn png() -> List<u8> { codec.from_base64(png_in_base64) else panic("it's base64") }

pub fn upload(bytes: List<u8> = png()) -> calls.Upload<1_000_000> {
  calls.Upload { client_file_name: "a.png", client_content_type: "image/png", bytes }
}

test "only members see a photo, and only those who may edit the item change it" {
  play(() => {
    (coop, ana, edu) = (cooperative([]), sorter("ana"), sorter("edu"))
    id = add_item(ana, "Egg boxes")
    expect ana.send(Server.photos.set(id, upload(concat(["<svg/>"])))) fails e
      and e.kind is :invalid
    ana.send(Server.photos.set(id, upload()))
    expect edu.get("/photos/{id}").bytes() == png()
      and anonymous().get("/photos/{id}").status() == 401
    expect edu.send(Server.photos.set(id, upload())) fails e and e.kind is :forbidden

    coop.grade("Eco", "Egg boxes", "-")
    removal = Server.photos.remove(Seen.of(ana.send(Server.lookup.item(id)).item))
    expect ana.send(Server.photos.set(id, upload())) fails e and e.kind is :forbidden
    expect ana.send(removal) fails e and e.kind is :forbidden
    coop.boss.send(removal)
    expect edu.get("/photos/{id}").status() == 404
  })
}

test "the page sends a fresh JPEG, without what was noted in the original" with test_tabs {
  play(() => {
    ana = sorter("ana")
    id = add_item(ana, "Egg boxes")
    tab = ana.open_tab("/items/{id}")
    tab.add_file("notes.png", "image/png", "not a picture")
    tab.type(css("input[type=file]"), "notes.png")
    expect becomes_true(10s, () => tab.has_text(css("main"), "That isn't a picture."))

    tab.add_file("eggs.png", "image/png", png())
    tab.type(css("input[type=file]"), "eggs.png")
    expect becomes_true(10s, () => tab.is_visible("Remove photo"))
    saved = ana.get(tab.attribute(css("img[alt='A photo of Egg boxes']"), "src") else "")
    expect saved.header("content-type") == "image/jpeg"
    expect png().contains("Rua Azul") and not saved.bytes().contains("Rua Azul")
    tab.click("Remove photo")
    expect tab.is_visible("Add a photo")
  })
}
