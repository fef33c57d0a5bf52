# Notes

## What must always hold
1. Floor staff never see an ingredient's name, a percentage or a lot's code, even in an error. The only text of a blender's that they see is a bin's code.
2. Floor staff see only the batches that they started, and only its starter can cancel a batch.
3. A version is accepted only if it totals exactly 100% and its ingredients' origins satisfy its claim. After that it never changes.
4. A batch has a weight for each of its version's ingredients, and no others. They add up to its size and honor the origin claim, and each is less than a gram from its exact share.
5. A batch draws exactly its weight of each ingredient that was stocked when it started, and nothing from a lot that was then held.
6. A batch's steps and draws never change. The steps keep their bins, their grams and their order, wherever its ingredients move.
7. A batch, when opened, warns of exactly those steps whose tea has moved or is held.
8. Canceling a batch returns each drawn gram to the lot that it came from, just once, and can't be undone. Both traces still list the batch.
9. An ingredient's trace finds every batch that used it, once, with the grams that the floor was told to weigh.
10. A lot's `grams` are its remaining grams, plus those written off, plus its trace's `total_grams`. A move changes none of those, and no lot goes below zero, even when requests come at once.
11. A bin never holds two ingredients, even when requests come at once.
12. Only an admin can list accounts or shut one out. The list never shows a token or its hash.
13. A new token ends its account's last one. Shutting an account out ends every token that it had or that came from it, and no other. Once a token has ended it doesn't work, and nothing more is saved under it, even by a request that had already begun.
14. A 200 for a hold, a release or a shut-out means that it's in force.
15. After a restore by README.md's steps, no earlier token works but ADMIN_TOKEN.

## Other rules
### Accounts
- A token comes from the admin who issued it, and from everyone that the token used to issue it came from. That's settled when it's issued, whatever happens to the earlier tokens afterwards.
- A token that counts as coming from every admin also comes from one who was added later.
- After a shut-out, accounts, versions and batches all stay, and a new token lets an account in again.

### Ingredients and recipes
- All blenders share all blends.
- Names, regions and lots' codes have 1 to 200 characters. Names needn't be unique, and a code that's sent twice makes two lots.
- An ingredient has one region. Regions match whatever their outer spaces or case, apart from Turkish İ and ı, and are shown in lower case. None contains another, so Assam doesn't count toward a claim about India.
- An ingredient can't be renamed, given another region or removed.
- A bin's code has up to 20 capitals, digits and hyphens, with a digit and never three letters in a row. That refuses `ASSAM-1`, but not `AS-SA-M1`.
- An ingredient can move any number of times, with or without stock, and even while a batch of it is being weighed. It keeps its id, lots and trace. Moving it to the bin that it's in changes nothing.
- A version has at most 500 ingredients and one origin claim.
- A percentage is above 0 and has at most four decimal places. One with more is refused, and never rounded.

### Batches and stock
- Floor staff may start a batch of any blend, and need nobody's approval.
- A batch, a lot or a write-off is 1 g to 1,000 tonnes.
- A share under a gram gets no priority for a leftover gram. So 99.9% and 0.1% of 100 g is refused, and not weighed as 99 g and 1 g.
- Steps are in the order of their bin codes, as text.
- An ingredient stays stocked even when every lot is empty or held.
- The oldest lot is the one with the smallest id, so grams that a cancel returns to an older lot are the next to be drawn.
- A batch that stock can't cover is refused whole. The refusal names the first short bin in the order that the steps would have had, and no amount. `too_small` comes first.
- A batch counts as having used its ingredients once it's started, and can be canceled at any age.
- A held lot can still be written off, and still takes back a canceled batch's grams. A write-off can't be undone.

### Requests
- A request's body is at most 64 KiB.
- Writes are saved one at a time. Paging through a list misses no row, and a trace's pages together have just the batches that its last page counts.

## Known limits
The owner has accepted these.
- Floor staff can divide a step's grams by the batch's size, and so learn each bin's share. The secret is what each bin holds.
- Blenders choose the bin codes, which are painted on real bins, and are trusted not to spell names in them.
- Floor staff can work out how much is in stock, by trying sizes and canceling the batches that start. They can look in the bins anyway.
- Regions are typed, so `Sri  Lanka` with two spaces isn't `Sri Lanka`, and nor is `RİZE` the same as `Rize`. That can refuse a true claim. And `ß` counts as `ss`, so `Aßling` meets a claim about `Assling`, which can let a false one through.
- A lot can't be corrected or taken back, even if its code or its ingredient is wrong.
- A frozen copy of the server holds up the others' writes.
- `/healthz` gets 200 while the database is down.
- Unknown query names are ignored, so `GET /ingredients/2/lots?code=X` lists lots with any code.
- The database lets plain SQL add a draw to an old batch, though no route does that.
