# Photo Finish Resolver

An HTTP service that turns a finish camera's line-scan files into official results.
