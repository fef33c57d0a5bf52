# Notes

## Open questions
- **Does "every admin" include one who was added later?** A token with no known issuer counts as coming from every admin, and that's taken at its word. So shutting out any admin ends all such tokens, even if that admin was added after issuers began to be recorded, and so can't have issued them. Having account 1 renew each old token avoids that.

## What must always hold
1. Floor staff never see an ingredient's name or a percentage, even in an error. The only text of a blender's that they see is a bin's code.
2. A version is accepted only if it totals exactly 100% and its ingredients' origins satisfy its claim.
3. An accepted version never changes, and nor do a batch's steps.
4. A batch has a weight for each of its version's ingredients, and no others. They add up to its size, and each is less than a gram from its exact share.
5. A batch as weighed honors its version's origin claim.
6. Asking where an ingredient went finds every batch that used it, once, with the grams that the floor was told to weigh.
7. Floor staff see only the batches that they started.
8. Once an account has a new token, nothing more is saved for its last one, even by a request that had already begun.
9. Once an account is shut out, no token that it had or that came from it works, and nothing more is saved under one, even by a request that had already begun.
10. Shutting an account out ends no other token.
11. Only an admin can list accounts or shut one out. The list never shows a token or its hash.

## Other rules
- No role includes another. An admin can't read a recipe, though they can issue a blender's token, and a blender can't start a batch. All blenders share all blends.
- A token comes from the admin who issued it, and from everyone that the token used to issue it came from. That's settled when it's issued, whatever happens to the earlier tokens afterwards.
- A token from a build that recorded no issuers keeps working, and counts as coming from every admin. So does any token that's issued with it.
- Shutting out can end the caller's own token. Accounts, versions and batches all stay, and a new token lets an account in again.
- Floor staff may start a batch of any blend, at any size, with no release. They ask by the blend's number, never see its name, and get its newest version.
- A batch never leaves an ingredient out, and a share under a gram gets no priority for a leftover gram. So 99.9% and 0.1% of 100 g is refused, and not weighed as 99 g and 1 g.
- A percentage is above 0 and has at most four decimal places. One with more is refused, and never rounded.
- A version has at most 500 ingredients and one origin claim. A batch is 1 g to 1,000 tonnes. A request's body is at most 64 KiB.
- Names and regions have 1 to 200 characters. Names needn't be unique.
- An ingredient has one region. Regions match whatever their outer spaces or case, apart from Turkish İ and ı, and are shown in lower case. None contains another, so Assam doesn't count toward a claim about India.
- A bin holds one ingredient. Its code has up to 20 capitals, digits and hyphens, with a digit and never three letters in a row. That refuses `ASSAM-1`, but not `AS-SA-M1`.
- Steps are in the order of their bin codes, as text. A tie for a leftover gram goes to the ingredient that was added first.
- A batch counts as having used its ingredients once it's started, and can't be canceled.
- Writes are saved one at a time. Paging through a list misses no row, and a trace's pages together have just the batches that its last page counts.

## Known limits
The owner has accepted these.
- Floor staff can divide a step's grams by the batch's size, and so learn each bin's share. The secret is what each bin holds.
- Blenders choose the bin codes, which are painted on real bins, and are trusted not to spell names in them.
- Regions are typed, so `Sri  Lanka` with two spaces isn't `Sri Lanka`, and nor is `RİZE` the same as `Rize`. That can refuse a true claim, but never lets a false one through.
- For now, an ingredient can't be edited, moved or removed, even in the database. So its bin is taken for good.
