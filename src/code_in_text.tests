// Staff may copy a claim code into any text. It mustn't be stored while it still works.
import server/scenarios { checkpoint }
import ./shop { brogues, clerk, enter_code, expect_no_trace, open, refusal, with_shop }

with scenarios

test "an identity check that quotes the customer's other slip is refused, and changes nothing" {
  with_shop(() => {
    since = checkpoint()
    (ready, lost) = (open(brogues()), open(brogues()))
    ready.repair([1, 2])

    reply = lost.replace_code("showed her other slip, {ready.code}")
    expect reply.status() == 400 and reply.text_at("error") == "code_in_text"
    expect clerk().get(lost.path()).int_at("code_replacements.size") == 0
    expect refusal(enter_code(clerk(), lost.code)) == "409 not_ready"
    expect_no_trace(since, ready.code)
    expect enter_code(clerk(), ready.code).text_at("ticket") == ready.id
  })
}
