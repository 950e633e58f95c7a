// HTTP messages as bytes, for the tests that play the bank or a caller on a bare connection.
import json

// `head` is the first line, and any headers of the message's own.
pub fn message(head: Str, body: Str) -> Text {
  "{head}\r\nconnection: close\r\ncontent-length: {body.size}\r\n\r\n{body}"
}

pub fn response(status: Int, body: Str) -> Text { message("HTTP/1.1 {status} X", body) }

// The bank's word that it doesn't have a batch.
pub const denial = response(404, `{"error":"unknown_reference"}`)

// The bank's word that it has accepted a batch, whose total is a whole number.
pub fn acceptance(reference: Str, total: Int) -> Text {
  response(201, json.object().put("reference", reference).put("total", total).finish())
}
