# Notes

## Open questions
None.

## What must always hold
1. Floor staff never see an ingredient's name or a percentage, even in an error. The only text of a blender's that they see is a bin's code.
2. A version is accepted only if it totals exactly 100% and its ingredients' origins satisfy its claim.
3. An accepted version never changes, and nor do a batch's steps. They keep the bins and the order that they had when it started, wherever its ingredients move.
4. A batch has a weight for each of its version's ingredients, and no others. They add up to its size, and each is less than a gram from its exact share.
5. A batch as weighed honors its version's origin claim.
6. Asking where an ingredient went finds every batch that used it, once, with the grams that the floor was told to weigh.
7. Floor staff see and cancel only the batches that they started.
8. Once an account has a new token, nothing more is saved for its last one, even by a request that had already begun.
9. Once an account is shut out, no token that it had or that came from it works, and nothing more is saved under one, even by a request that had already begun.
10. Shutting an account out ends no other token.
11. Only an admin can list accounts or shut one out. The list never shows a token or its hash.
12. A lot's `grams` are its remaining grams, plus those written off, plus its trace's `total_grams`. No lot goes below zero, even when requests come at once.
13. A batch draws exactly its weight of each ingredient that was stocked when it started, and nothing from a lot that was then held. Its draws never change.
14. Floor staff never see a lot's code, even in an error.
15. Canceling a batch returns each drawn gram to the lot that it came from, just once, and can't be undone. Both traces still list the batch.
16. A bin never holds two ingredients at once, even when requests come at the same moment.
17. A move changes no weight, and no lot's grams.
18. A batch, when opened, warns of exactly those steps whose tea has moved or is held.
19. A 200 for a hold, a release or a shut-out means that it's in force.
20. After a restore by README.md's steps, no earlier token works but ADMIN_TOKEN.

## Other rules
- No role includes another. An admin can't read a recipe, though they can issue a blender's token, and a blender can't start a batch. All blenders share all blends.
- A token comes from the admin who issued it, and from everyone that the token used to issue it came from. That's settled when it's issued, whatever happens to the earlier tokens afterwards.
- A token from a build that recorded no issuers keeps working, and counts as coming from every admin, even one who was added later. So does any token that's issued with it.
- Shutting out can end the caller's own token. Accounts, versions and batches all stay, and a new token lets an account in again.
- Floor staff may start a batch of any blend, at any size, with no release. They ask by the blend's number, never see its name, and get its newest version.
- A batch never leaves an ingredient out, and a share under a gram gets no priority for a leftover gram. So 99.9% and 0.1% of 100 g is refused, and not weighed as 99 g and 1 g.
- A percentage is above 0 and has at most four decimal places. One with more is refused, and never rounded.
- A version has at most 500 ingredients and one origin claim. A batch, a lot or a write-off is 1 g to 1,000 tonnes. A request's body is at most 64 KiB.
- Names, regions and lots' codes have 1 to 200 characters. Names and codes needn't be unique, so a code that's sent twice makes two lots.
- An ingredient has one region. Regions match whatever their outer spaces or case, apart from Turkish İ and ı, and are shown in lower case. None contains another, so Assam doesn't count toward a claim about India.
- A blender can move an ingredient to any free bin, any number of times, with or without stock, and even while a batch of it is being weighed. It keeps its id, name, region, lots and trace, and the bin that it left is free at once. Moving it to the bin that it's in changes nothing. It can't be renamed, given another region or removed, even in the database.
- A batch's steps, and `out_of_stock`, go by where each ingredient is when the batch is asked for.
- A bin's code has up to 20 capitals, digits and hyphens, with a digit and never three letters in a row. That refuses `ASSAM-1`, but not `AS-SA-M1`.
- Steps are in the order of their bin codes, as text. A tie for a leftover gram goes to the ingredient that was added first.
- An ingredient is stocked from its first lot onward, even when every lot is empty or held. Until then it has no limit. Earlier batches are never charged to a later lot.
- A batch draws on the lots that aren't held, smallest id first, and empties one before the next. Grams that a cancel returns to an older lot are the next to be drawn.
- A batch that stock can't cover is refused whole. The refusal names the first short bin in the order of the steps, and no amount. `too_small` comes first.
- A batch counts as having used its ingredients once it's started. It can be canceled at any age, with no body but `{}`. It then counts in a trace's `batch_count`, but not in its `total_grams`.
- Holding a lot stops only later batches, and warns the earlier ones that drew on it. A held lot can still be written off, and still takes back a canceled batch's grams. A write-off can't be undone.
- A repeated hold, release or shut-out goes by how things are now, and not by what has happened since. So a lot that was released and held again lets the first hold's repeat have its 200, with the lot's grams as they were then.
- Any other retry with an idempotency key gets the first reply as it was, even if the batch has been canceled or the ingredient moved since, or the reply is from a build that had no `canceled`.
- Writes are saved one at a time. Paging through a list misses no row, and a trace's pages together have just the batches that its last page counts.

## Known limits
The owner has accepted these.
- Floor staff can divide a step's grams by the batch's size, and so learn each bin's share. The secret is what each bin holds.
- Blenders choose the bin codes, which are painted on real bins, and are trusted not to spell names in them.
- Regions are typed, so `Sri  Lanka` with two spaces isn't `Sri Lanka`, and nor is `RİZE` the same as `Rize`. That can refuse a true claim. And `ß` counts as `ss`, so `Aßling` meets a claim about `Assling`, which can let a false one through.
- Floor staff can work out how much is in stock, by trying sizes and canceling the batches that start. They can look in the bins anyway.
- An idempotency key lasts a day. A later retry is done again.
- Only its starter can cancel a batch. Canceling one that was really made misleads later traces, since its grams go back to lots that no longer have them.
- A lot can't be corrected or taken back, even if its code or its ingredient is wrong.
- A frozen copy of the server holds up the others' writes.
