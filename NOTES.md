# Notes

## Open questions
- **Should shutting out an admin end the tokens that they issued?** An admin sees each token that they issue, so they can read every recipe with a blender's. Those tokens keep working after the admin's own has ended, and no route lists the accounts or who issued what. Today the only cure is to issue every account a new token.

## What must always hold
1. Floor staff never see an ingredient's name or a percentage, even in an error. The only text of a blender's that they see is a bin's code.
2. A version is accepted only if it totals exactly 100% and its ingredients' origins satisfy its claim.
3. An accepted version never changes, and nor do a batch's steps.
4. A batch has a weight for each of its version's ingredients, and no others. They add up to its size, and each is less than a gram from its exact share.
5. A batch as weighed honors its version's origin claim.
6. Asking where an ingredient went finds every batch that used it, once, with the grams that the floor was told to weigh.
7. Floor staff see only the batches that they started.
8. Once an account has a new token, nothing more is saved for its last one, even by a request that had already begun.

## Other rules
- No role includes another. An admin can't read a recipe, though they can issue a blender's token, and a blender can't start a batch. All blenders share all blends.
- To shut someone out, issue their account a new token and throw it away. For account 1, change ADMIN_TOKEN instead.
- Floor staff may start a batch of any blend, at any size, with no release. They ask by the blend's number, never see its name, and get its newest version.
- A batch never leaves an ingredient out, and a share under a gram gets no priority for a leftover gram. So 99.9% and 0.1% of 100 g is refused, and not weighed as 99 g and 1 g.
- A percentage is above 0 and has at most four decimal places. One with more is refused, and never rounded.
- A version has at most 500 ingredients and one origin claim. A batch is 1 g to 1,000 tonnes. A request's body is at most 64 KiB.
- Names and regions have 1 to 200 characters. Names needn't be unique.
- An ingredient has one region. Regions match whatever their outer spaces or case, apart from Turkish İ and ı, and are shown in lower case. None contains another, so Assam doesn't count toward a claim about India.
- A bin holds one ingredient. Its code has up to 20 capitals, digits and hyphens, with a digit and never three letters in a row. That refuses `ASSAM-1`, but not `AS-SA-M1`.
- Steps are in the order of their bin codes, as text. A tie for a leftover gram goes to the ingredient that was added first.
- A batch counts as having used its ingredients once it's started, and can't be canceled.
- Writes are saved one at a time. Paging through a list misses no row, and a trace's pages together have just the batches that its last page counts.

## Known limits
The owner has accepted these.
- Floor staff can divide a step's grams by the batch's size, and so learn each bin's share. The secret is what each bin holds.
- Blenders choose the bin codes, which are painted on real bins, and are trusted not to spell names in them.
- Regions are typed, so `Sri  Lanka` with two spaces isn't `Sri Lanka`, and nor is `RİZE` the same as `Rize`. That can refuse a true claim, but never lets a false one through.
- For now, an ingredient can't be edited, moved or removed, even in the database. So its bin is taken for good.
