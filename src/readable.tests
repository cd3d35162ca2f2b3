test "text is decoded, and attachments are named" {
  contents = """
    From: Cy <cy@a.test>
    Received: by a relay
    Content-Type: multipart/mixed; boundary=x

    --x
    Content-Type: text/plain; charset=iso-8859-1
    Content-Transfer-Encoding: quoted-printable

    Caf=E9
    --x
    Content-Type: image/png; name=error.png

    PNG
    --x--
    """
  expect lines(contents, "new/1")
    == ["From: Cy <cy@a.test>", "", "Café", "[attachment error.png, image/png, in new/1]"]
}

test "HTML is shown as its text" {
  source =
    `<style>p {}</style><p>It <b>fails</b> &amp; <a href="https://a.test">here</a></p>Why?<br>Cy`
  expect lines("Content-Type: text/html\n\n{source}", "new/1")
    == ["", "It fails & here <https://a.test>", "Why?", "Cy"]
}

test "no words of a malformed message are hidden" {
  contents = each(
    "Content-Type: multipart/mixed; boundary=x\n\nCancel my order",
    "Content-Type: multipart/mixed; boundary=x\n\n--x\n\nHi\n--x--\n--x\n\nCancel my order\n--x--\n",
    "Cancel my order",
  )
  expect lines(contents, "new/1").has("Cancel my order")
}

test "any bytes can be shown" (junk: List<u8>) {
  kind = each("text/html", "multipart/mixed; boundary=x", "message/rfc822")
  expect lines(concat(["Subject: Hi\nContent-Type: {kind}\n\n", junk]), "new/1")[0] == "Subject: Hi"
}

test "a blank plain version doesn't hide the HTML" {
  contents = """
    Content-Type: multipart/alternative; boundary=x

    --x
    Content-Type: text/plain

    --x
    Content-Type: text/html

    <p>Cancel my order</p>
    --x--
    """
  expect lines(contents, "new/1") == ["", "Cancel my order"]
}
